import system { FakeLog, FakeStdout }

test "the demo explains both old versions, and then unloads them" {
  var stdout = FakeStdout.new()
  code = with Console = edit stdout, Log = FakeLog.new() { main() }
  expect code == 0
  expect stdout.out.utf8_lossy() == """
    06:00 The first edition goes into the archive.
    rendered a page with type number 1 in five columns

    09:00 The layout is reloaded twice, while a slow request is running.
    objects freed: 0, cached targets cleared: 0
    layout v1 is still loaded, because
      the runtime keeps the current archive v1, whose global latest holds
      an object of type Edition from archive v1, whose field cover holds
      an object of type Page, which keeps
      the type Page, which belongs to
      layout v1
    layout v2 is still loaded, because
      a call of draw_page is running in
      layout v2

    09:05 The request ends, and the archive lets go of the cover.
    unloaded layout v1
    unloaded layout v2
    objects freed: 1, cached targets cleared: 1

    12:00 Two new versions take the freed type numbers, and each runs its own code.
    rendered a page with type number 2 in tabloid
    rendered a page with type number 1 in broadsheet

    """
}
