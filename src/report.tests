// Tests of each part of the report, in the order that it's printed.
import server/scenarios
import ./main { report_of }
import ./samples { pods }

test "a wiring is summed up" with scenarios {
  expect report_of(pods).starts_with("4 racks, 12 switches in 3 levels, 16 cables\n")
}

// The trace.

test "--trace shows an exception on its way down" with scenarios {
  expect report_of(pods, "0s fail a1 sa1", "--trace").contains("""
    0s: cable a1 sa1 fails
    11ms: t1 advertises default, except a1
    11ms: t2 advertises default, except a1
    12ms: sa1 advertises default, except a1
    12ms: sb1 advertises default, except a1
    13ms: settled
    """)
}

test "--trace shows a top switch lose all its routes, and get its default back" with scenarios {
  text =
    report_of(pods, "0s fail t1 sa1\n0s fail t1 sb1\n1s repair t1 sa1\n1s repair t1 sb1", "--trace")
  expect text.contains("\n10ms: t1 advertises no routes\n")
  expect text.contains("\n1.011s: t1 advertises default\n")
}

// Exceptions and tables.

test "an exception goes no further while another parent can deliver" with scenarios {
  expect report_of(pods, "0s fail sa1 t1")
    .contains("exceptions:\n    t1: default, except a1 a2\n  table")
}

test "switches with no way to the top withdraw their default routes" with scenarios {
  text = report_of(pods, "0s fail t1\n0s fail t2\n0s fail t3\n0s fail t4")
  expect text.contains("sa1 sa2: no default, only a1 a2\n    sb1 sb2: no default, only b1 b2\n")
  expect text.contains("2        0         -        -                  0\n")
}

test "--tables lists every kind of entry" with scenarios {
  text = report_of(pods, "0s fail a1 sa1", "--tables")
  expect text.contains("""
    table of b1:
        b1: deliver
        a1: up to sb2
        (default): up to sb1 sb2
    """)
  expect text.contains("""
    table of sa1:
        a2: down to a2
        (default): up to t1 t2
    """)
}

// Lost traffic.

test "a rack that's never repaired stays cut off" with scenarios {
  lost = "Lost traffic\n  1s onward: cut off, 6 pairs\n    a1 -> a2 b1 b2\n    a2 b1 b2 -> a1\n"
  expect report_of(pods, "1s fail a1").ends_with(lost)
  expect report_of(pods, "").ends_with("\nLost traffic: none\n")
}

const ten_racks = "level 0 a b c d e f g h i j\nlevel 1 t\ncable t a b c d e f g h i j"

test "a long list of most racks is given by those it leaves out" with scenarios {
  expect report_of(ten_racks, "0s fail c t")
    .ends_with("every rack but c -> c\n    c -> every rack but c\n")
}

test "racks that all lose each other's traffic share one line" with scenarios {
  expect report_of(ten_racks, "0s fail t")
    .ends_with("cut off, 90 pairs\n    every rack -> every rack\n")
}
