// These are from the tables of the field that QR codes and RAID 6 use.
test times {
  2, 128   => 29
  3, 7     => 9
  255, 255 => 226
  0, 77    => 0
}

test "every byte but 0 has an inverse" {
  for a in 1..256 { expect times(u8(a), inverse(u8(a))) == 1 }
}
