test "a whole frame that holds no record is damage, and not the end of the records" {
  var contents = Contents { segment: Segment("orders", 0), framed: [] }
  frames.append(edit contents.framed, contents.segment.salt, [0xff])
  expect contents.records() fails Damaged { problem: "its format is unknown", .. }
}

// If this changed, every existing store would be reported as damaged.
expect Segment("orders", 12).salt == crc.crc32c(0, "orders.00000012.segment")

expect partition_begun_by("a-1.00000000.segment") == "a-1"

expect partition_begun_by(each("a.00000001.segment", "A.00000000.segment", "coordinator.log"))
  is none
