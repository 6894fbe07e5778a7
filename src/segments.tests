test "a whole frame that holds no record is damage, and not the end of the records" {
  segment = Segment(7, "orders", 0)
  var contents = Contents { segment, framed: segment.label }
  frames.append(edit contents.framed, segment.salt(segment.label.size), [0xff])
  expect contents.records() fails Damaged { problem: "its format is unknown", .. }
}

// If these changed, existing stores would be reported as damaged.
expect Segment(none, "orders", 12).salt(each(0, 5)) == crc.crc32c(0, "orders.00000012.segment")

expect Segment(7, "orders", 12).salt(5)
  == crc.crc32c(0, concat(["orders.00000012.segment", u64(7).le_bytes()])) ^ 5

expect partition_begun_by("a-1.00000000.segment") == "a-1"

expect partition_begun_by(each("a.00000001.segment", "A.00000000.segment", "coordinator.log"))
  is none
