// An output is saved whole or not at all, through kills, disk faults and other runs at the same
// time.
import server/scenarios { check_all_or_nothing, check_concurrent, write_file }
import ../main { with_tool }
import ./helpers { navy_1, pinto_packed, round_trip, saved_counts }

test "whatever fails, the output is the old file or the whole new one" with scenarios {
  with_tool(() => {
    write_file("out", pinto_packed)
    check_all_or_nothing("pack in -o out")
  })
}

test "whatever fails, reads are packed from counts whole or not at all" with scenarios {
  with_tool(() => {
    _ = saved_counts("in")
    write_file("out", pinto_packed)
    check_all_or_nothing("pack in --counts beans -o out")
  })
}

test "whatever fails, the counts file is the old one or the whole new one" with scenarios {
  with_tool(() => {
    _ = saved_counts("in --min-count 4")
    check_all_or_nothing("count in -o beans")
  })
}

test "whatever fails, unpacked reads are saved whole or not at all" with scenarios {
  with_tool(() => {
    _ = round_trip("in")
    write_file("out", navy_1)
    check_all_or_nothing("unpack packed -o out")
  })
}

test "two runs that save the same file act as if one ran after the other" with scenarios {
  with_tool(() => check_concurrent("pack in -o out", "pack in -o out --limit 0"))
}

test "packing while the counts are saved again uses the old ones or the new" with scenarios {
  with_tool(() => {
    _ = saved_counts("in")
    check_concurrent("pack in --counts beans -o out", "count in --min-count 4 -o beans")
  })
}
