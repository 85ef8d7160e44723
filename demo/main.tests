import system { FakeLog, FakeStdout }

test "the demo prints both announcements" {
  var stdout = FakeStdout.new()
  code = with Console = edit stdout, Log = FakeLog.new() { main() }
  expect code == 0
  expect stdout.out.utf8_lossy().trim_end() == """
    Design review
    New York and Toronto (EST/EDT, UTC-5/-4): Tuesdays from 2 Mar to 20 Apr 2027 at 10:00–11:00
    London (GMT/BST, UTC+0/+1); Lisbon (WET/WEST, UTC+0/+1): Tuesdays from 2 Mar to 20 Apr 2027 at 15:00–16:00
      Except Tue 16 Mar and Tue 23 Mar 2027: 14:00–15:00, starting 1 hour earlier than usual
    Bengaluru (IST, UTC+5:30): Tuesdays from 2 Mar to 20 Apr 2027 at 19:30–20:30
      Except Tue 2 Mar and Tue 9 Mar 2027: 20:30–21:30, starting 1 hour later than usual
    Tokyo (JST): Tuesdays from 2 Mar to 20 Apr 2027 at 23:00–00:00 (ends the next day)
      Except Tue 2 Mar and Tue 9 Mar 2027: moved to Wed 3 Mar and Wed 10 Mar 2027 at 00:00–01:00, starting 1 hour later than usual

    Launch
    London: Sunday October 31, 2027 at 1:30 am UTC+0
    Chicago: Saturday October 30, 2027 at 8:30 pm
    """
}
