import system { FakeLog, FakeStdout }

const report = """
  Groups, with 57 disagreements
    0: apple fig pear
    1: cheese milk yogurt
    2: kale leek onion tomato
    3: soap
  Firm cores
    0: apple fig pear
    1: milk yogurt
    2: kale leek onion
    3: soap
  Wavering
    cheese is in group 1 (16 of 24 pairs)
      and its second home is group 2 (8 of 47)
    tomato is in group 2 (24 of 35 pairs)
      and its second home is group 0 (12 of 35)
  Camps
    Kit, Lou: apple fig milk pear yogurt | cheese kale leek onion tomato | soap
  """

test "the demo reports the tomato's second home, and the camp" {
  var stdout = FakeStdout.new()
  code = with Console = edit stdout, Log = FakeLog.new() { main() }
  expect code == 0
  expect stdout.out.utf8_lossy() == "{report}\n"
}
