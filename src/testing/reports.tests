// Runs checks, and puts their findings in a form that's easy to compare.
import json
import server/scenarios { Reply, TestClient }
import ../audit { Finding }
import ../chain { Head }

pub fn try_check(client: TestClient, noted: [Head] = []) -> Reply {
  client.post(
    "/checks",
    if noted.is_empty() { "\{}" } else { json.object().put("noted", noted).finish() },
  )
}

// As in "missing 2-3, stray 5".
pub fn describe(findings: [Finding]) -> Text {
  findings
    .map(found => "{found.kind} {found.seq}{if found.last is some(last) { "-{last}" } else { "" }}")
    .join(", ")
}

pub fn findings(report: Reply) -> Text {
  describe(json.decode<List<Finding>>(report.json_at("findings")))
}
