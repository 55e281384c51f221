fn hashes_of(key: Int) -> (u64, u64) {
  var seed: Seed = [0; 16]
  seed.copy_from("0123456789abcdef")
  (rank(seed, key), fingerprint(seed, key))
}

// These come from a SipHash-1-3 written in C. If one changes, old sketches can't merge with new
// ones.
test hashes_of {
  0               => (0xfa65_cbaa_ff00_28df, 0xd5c5_1e09_a876_7aab)
  1               => (0xa3c2_0181_0ffc_c2d5, 0x6d0e_fab3_5c09_a2a1)
  -1              => (0x30f1_691c_20e4_4397, 0xa5e0_725e_e448_18fa)
  1 << 32         => (0xd282_28cd_0572_86e5, 0xd5d6_bacd_795a_c41f)
  Int.max_value() => (0xb7c6_7812_54ce_5438, 0xd774_9ad4_66f3_ec06)
  Int.min_value() => (0xbb57_f05a_952a_c7c6, 0xb2a7_1947_fbba_cd76)
}
