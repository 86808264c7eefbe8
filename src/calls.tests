// Calls to the server that scenes share. A `project` is a project's path.
import json
import server/scenarios { Reply, TestClient, anonymous, as_user }
import ./access { Role }
import ./samples { file_a, two_exons }
import ./transcript { Exon }

with scenarios

// ## Signing in

pub fn try_password(name: Str, password: Str) -> Reply {
  anonymous().post("/sessions", json.object().put("name", name).put("password", password).finish())
}

pub fn signed_in(name: Str) -> TestClient {
  as_user(name).with_login(try_password(name, "password of {name}"))
}

pub fn is_signed_in(client: TestClient) -> Bool {
  status = client.get("/sessions").status()
  expect status is 200 | 401
  status == 200
}

// ## Invitations

pub fn send_invitation(sender: TestClient, name: Str) -> Reply {
  sender.post("/invitations", json.object().put("name", name).finish())
}

pub fn use_code(code: Str, password: Str) -> Reply {
  body = json.object().put("code", code).put("password", password).finish()
  anonymous().post("/invitations/accept", body)
}

// Returns the invitation's code.
pub fn invited(name: Str) -> Text { send_invitation(signed_in("admin"), name).text_at("code") }

pub fn accepted(name: Str, code: Str) -> TestClient {
  expect use_code(code, "password of {name}").status() == 204
  signed_in(name)
}

// Returns someone who has a new account, and is signed in.
pub fn joined(name: Str) -> TestClient { accepted(name, invited(name)) }

// ## Projects

// Returns the new project's path.
pub fn new_project(curator: TestClient, name: Str = "Wheat") -> Text {
  "/projects/{curator.post("/projects", json.object().put("name", name).finish()).text_at("id")}"
}

pub fn give_role(curator: TestClient, project: Str, name: Str, role: Role) -> Reply {
  body = json.object().put("role", role.name).finish()
  curator.put("{project}/members/{name.percent_encode()}", body)
}

pub fn names_in(page: Reply) -> List<Text> {
  List.filled_by(page.int_at("items.size"), i => page.text_at("items.{i}.name"))
}

pub fn member_names(member: TestClient, project: Str) -> List<Text> {
  names_in(member.get("{project}/members"))
}

// Returns someone who has a new account, and this role in the project.
pub fn recruited(curator: TestClient, project: Str, name: Str, role: Role) -> TestClient {
  client = joined(name)
  expect give_role(curator, project, name, role).status() == 204
  client
}

// ## References

pub fn upload(sender: TestClient, name: Str, version: Int, fasta: Str, query: Str = "") -> Reply {
  sender.put("/references/{name}/{version}{query}", fasta, :text)
}

pub fn publish(name: Str, version: Int, bases: Str, query: Str = "") {
  expect upload(signed_in("admin"), name, version, ">{name}\n{bases}\n", query).status() == 201
}

pub fn send_withdrawal(sender: TestClient, name: Str, version: Int) -> Reply {
  sender.delete("/references/{name}/{version}")
}

pub fn unpublish(name: Str, version: Int) {
  expect send_withdrawal(signed_in("admin"), name, version).status() == 204
}

// Returns the names and versions that are stored, in order.
pub fn listed(client: TestClient) -> List<(Text, Int)> {
  reply = client.get("/references")
  List.filled_by(
    reply.int_at("items.size"),
    i => (reply.text_at("items.{i}.name"), reply.int_at("items.{i}.version")),
  )
}

// ## Models

pub fn send_model(
  annotator: TestClient,
  project: Str,
  exons: [Exon] = two_exons(),
  gene: Str = "Ppd1",
  reference: Str = "chr1",
  version: Int = 1,
) -> Reply {
  body = json.object().put("gene", gene).put("reference", reference).put("version", version)
  annotator.post("{project}/models", body.put("exons", exons).finish())
}

pub fn send_file(
  member: TestClient,
  project: Str,
  file: Str = file_a(),
  query: Str = "version=1",
) -> Reply {
  member.post("{project}/imports?{query}", file, :text)
}

// Returns the genes of the models that a search finds.
pub fn genes_found(client: TestClient, query: Str = "") -> List<Text> {
  reply = client.get("/models?{query}")
  List.filled_by(reply.int_at("items.size"), i => reply.text_at("items.{i}.gene"))
}
