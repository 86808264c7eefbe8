import unicode
import server/scenarios { anonymous, as_user, day, kill, start, wait }
import ./calls {
  genes_found, give_role, joined, member_names, send_invitation, send_model, signed_in,
  try_password, use_code,
}
import ./scenes { with_project, with_server }

with scenarios

test "only the admin invites, and never over an account that's in use" {
  with_server(() => {
    expect send_invitation(anonymous(), "bo").status() == 401
    expect send_invitation(joined("ann"), "bo").status() == 403
    expect send_invitation(signed_in("admin"), "Ann").status() == 409
  })
}

test "an invitation works once, within a week" {
  with_server(() => {
    admin = signed_in("admin")
    code = send_invitation(admin, "ann").text_at("code")
    expect use_code(code, "short").status() == 400
    expect use_code(code, "password of ann").status() == 204
    expect use_code(code, "a thief's password").status() == 403

    late = send_invitation(admin, "bo").text_at("code")
    kill()
    wait(day * 8)
    start([])
    expect use_code(late, "password of bo").status() == 403
  })
}

test "a new password takes the old one" {
  with_server(() => {
    ann = joined("ann")
    guessed = `{"old_password":"a wrong guess","password":"a better secret"}`
    expect ann.put("/password", guessed).status() == 403

    known = `{"old_password":"password of ann","password":"a better secret"}`
    expect ann.put("/password", known).status() == 200
    expect try_password("ann", "password of ann").status() == 401
    expect try_password("ann", "a better secret").status() == 200
  })
}

// Some of these would be one name, by another way of ignoring case.
const close_names: List<Text> = ["Éa", "Ea", "ß", "SS", "İ", "i", "ΟΔΟΣ", "a b", "Jo@lab.org"]

fn spellings_of(name: Str) -> List<Text> {
  [
    name,
    unicode.lower(name),
    unicode.upper(name),
    name.replace("É", "e\u{301}").replace("S", "ſ").replace(" ", "  "),
    " {name} ",
    "{name}\u{a0}",
    "{name}%",
  ]
}

test "each route that takes a name finds the account that sign-in does, and no other" {
  with_project((ann, project) => {
    (admin, password) = (signed_in("admin"), "one password for all")
    for name in close_names {
      expect use_code(send_invitation(admin, name).text_at("code"), password).status() == 204
      expect give_role(ann, project, name, :annotator).status() == 204
      person = as_user("annotator").with_login(try_password(name, password))
      expect send_model(person, project, gene: name).status() == 201
      expect ann.delete("{project}/members/{name.percent_encode()}").status() == 204
    }

    for typed in close_names.flat_map(name => spellings_of(name)) {
      reply = try_password(typed, password)
      found: List<Text> = if reply.status() == 200 { [reply.text_at("name")] } else { [] }
      status = if found.is_empty() { 404 } else { 204 }

      expect genes_found(ann, "annotator={typed.percent_encode()}") == found
      expect give_role(ann, project, typed, :annotator).status() == status
      expect member_names(ann, project).filter(name => name != "ann") == found
      expect ann.delete("{project}/members/{typed.percent_encode()}").status() == status
      expect member_names(ann, project) == ["ann"]
    }
  })
}
