import system { FakeLog, FakeStdout }

const transcript = """
  +outage +vuln
    (vuln is now security)
    (high displaced normal)
    outage: chosen
    security: chosen
    bug: implied by outage
    high: implied by outage
    needs-test: implied by outage
  -needs-test
    refused: needs-test is still implied by outage
  +low
    refused: high (implied by outage) and low (chosen) exclude each other in priority
  +public
    refused: security (chosen) and public (chosen) exclude each other in security/public
  -outage
    refused: priority needs one of low, normal, high
  +feature +low
    (feature displaced outage)
    security: chosen
    feature: chosen
    low: chosen
  """

test "the demo shows each edit, and then the unusable label" {
  var stdout = FakeStdout.new()
  code = with Console = edit stdout, Log = FakeLog.new() { main() }
  expect code == 0

  conflict = "low (implied by minor-outage) and high (implied by minor-outage)"
  expect stdout.out.utf8_lossy()
    == "{transcript}\nminor-outage is unusable: {conflict} exclude each other in priority\n"
}
