// The steps that scenes share. A scene is a test that runs the real server on a simulated network,
// disk and clock.
import server/scenarios { Reply, TestClient, anonymous, as_user, becomes_true, stored_rows }
import ./samples { Sample }

pub fn sign_up(name: Str) -> TestClient {
  as_user(name).with_login(anonymous().post("/join", "name={name}&password={name}+password", :form))
}

pub fn log_in(name: Str) -> TestClient {
  as_user(name)
    .with_login(anonymous().post("/login", "name={name}&password={name}+password", :form))
}

// Sends a form, with a fixed boundary so that a retry has the same bytes.
pub fn send_form(
  client: TestClient,
  path: Str,
  title: Str?,
  files: [(Str, Str)],
  outages: Str? = none,
) -> Reply {
  part = "--part\r\nContent-Disposition: form-data; name="
  var body = ""
  if title is some(text) { body.add("{part}\"title\"\r\n\r\n{text}\r\n") }
  if outages is some(word) { body.add("{part}\"outages\"\r\n\r\n{word}\r\n") }
  for (name, text) in files {
    body.add("{part}\"{name}\"; filename=\"a.csv\"\r\n\r\n{text}\r\n")
  }

  client.with_header("content-type", "multipart/form-data; boundary=part")
    .post(path, "{body}--part--\r\n", :bytes)
}

pub fn add_study(
  client: TestClient,
  sample: Sample,
  title: Str = "Core",
  outages: Str? = none,
) -> Reply {
  send_form(client, "/studies", title, sample.files(), outages)
}

// `study` is a study's path, as `finished` returns it.
pub fn rerun(
  client: TestClient,
  study: Str,
  files: [(Str, Str)] = [],
  title: Str? = none,
  outages: Str? = none,
) -> Reply {
  send_form(client, "{study}/rerun", title, files, outages)
}

// Reruns the study with these lines as its `link_changes`, beside any other files.
pub fn send_changes(
  client: TestClient,
  study: Str,
  changes: Str,
  others: [(Str, Str)] = [],
  outages: Str? = none,
) -> Reply {
  file = "from,to,cost\n{changes}"
  rerun(client, study, others + [("link_changes", file[..])], outages: outages)
}

pub fn is_done(client: TestClient, id: Str) -> Bool {
  client.get("/studies/{id}").text_at("status") == "done"
}

// Waits for the study that `accepted` announced, and returns its path.
pub fn finished(client: TestClient, accepted: Reply) -> Text {
  id = accepted.text_at("id")
  expect becomes_true(5s, () => is_done(client, id))
  "/studies/{id}"
}

pub fn sheet(client: TestClient, path: Str) -> List<Text> {
  reply = client.get(path)
  expect reply.status() == 200 and reply.header("content-type") == "text/csv; charset=utf-8"
  reply.body.trim_prefix("\u{feff}").lines().map(line => "{line}")
}

// Returns the lines under the header of ranking.csv.
pub fn ranks(client: TestClient, study: Str) -> List<Text> {
  lines = sheet(client, "{study}/ranking.csv")
  expect lines[0] == "rank,candidate,status,worst_stretch,total_cost,cut_off_pairs"
  copy lines[1..]
}

// A study that's done has three rows, or four with outages.
pub fn count_stored_rows() -> Int {
  ["studies", "plans", "rankings", "surveys"].sum(name => stored_rows(name).size)
}

pub fn count_jobs() -> Int { stored_rows("kit_jobs").size }
