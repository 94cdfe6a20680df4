import system { FakeLog, FakeStdout }

test "the demo prints its report" {
  var stdout = FakeStdout.new()
  code = with Console = edit stdout, Log = FakeLog.new() { main() }
  expect code == 0
  expect stdout.out.utf8_lossy() == """
    month        change  continuing    arrivals  departures  exclusions
    2026-02      182.00       32.00      150.00        0.00        0.00
    2026-03      509.20      -40.80        0.00        0.00      550.00
    2026-04     -495.20       85.50        0.00     -580.70        0.00
    2026-05      304.00        0.00     2100.00    -1796.00        0.00
    2026-06      300.00        0.00        0.00        0.00      300.00
    2026-07      420.00      120.00      300.00        0.00        0.00
    2026-08      500.00        0.00        0.00        0.00      500.00
    2026-09    -1404.00       16.00        0.00        0.00    -1420.00
    2026-10     1524.00       24.00        0.00        0.00     1500.00

    month         total  index
    2026-01     1600.00  100
    2026-02     1782.00  102.0
    2026-03     2291.20  99.5
    2026-04     1796.00  104.4
    2026-05     2100.00  break: no members are comparable
    2026-06     2400.00  break: no members are comparable
    2026-07     2820.00  105.0
    2026-08     3320.00  105.0
    2026-09     1916.00  107.1
    2026-10     3440.00  110.3

    month      excluded  why
    2026-03      550.00  newcomer: Station
    2026-06      300.00  newcomer: Outlet
    2026-08      500.00  newcomer: Pier
    2026-09    -1420.00  set aside: Outlet
    2026-10     1500.00  set aside: Outlet

    """
}
