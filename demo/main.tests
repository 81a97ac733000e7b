import system { FakeLog, FakeStdout }

test "the demo reports on invoices, weekdays and photographs" {
  var stdout = FakeStdout.new()
  code = with Console = edit stdout, Log = FakeLog.new() { main() }
  expect code == 0
  expect stdout.out.utf8_lossy().trim_end() == """
    Invoices
      present: INV-0001 to INV-0002 (2)
      missing: INV-0003 to INV-0006 (4)
      present: INV-0007
      excused: INV-0008 to INV-0009 (2)
      missing: INV-0010 to INV-0011 (2)
      present: INV-0012
      missing: INV-0013 to INV-9999999999 (9999999987)
      repeated: INV-0002, as items [2, 4]
      stray: INV-3, off_step
      excused as spoiled: 2
      came though spoiled: INV-0007
      idle: excuse 1, held back
      first room for 2: INV-0003 to INV-0006 (4)
      tightest room for 2: INV-0010 to INV-0011 (2)
    Daily reports
      present: 2026-12-14 to 2026-12-17 (4)
      missing: 2026-12-18 to 2026-12-21 (2)
      present: 2026-12-22 to 2026-12-23 (2)
      excused: 2026-12-24 to 2026-12-25 (2)
      present: 2026-12-28 to 2026-12-31 (4)
      stray: 2026-12-19, off_step
      excused as holiday: 2
      reminder: please send the report for 2026-12-18
      reminder: please send the report for 2026-12-21
    Ann's photographs
      present: IMG_0001
      missing: IMG_0002
      present: IMG_0003
    Bo's photographs
      missing: IMG_0001 to IMG_0003 (3)
    No camera is known for Cy
    """
}
