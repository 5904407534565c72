test "any body is either read as a request or refused" (fields: List<u8>) {
  kinds: List<u8> = [0x01, 0x02, 0x03, 0x04, 0x05, 0x06, 0x10, 0x11, 0x12]
  for kind in kinds {
    _ = parse([kind] + fields) catch reason { expect reason is :malformed | :out_of_range }
  }
}
