import server/scenarios { Reply, TestClient, anonymous }
import server/test_db
import ./main { with_server }
import ./people { joined }
import ./sessions { signed_in }

with scenarios

fn upload(sender: TestClient, name: Str, version: Int, fasta: Str) -> Reply {
  sender.put("/references/{name}/{version}", fasta, :text)
}

pub fn publish(name: Str, version: Int, bases: Str) {
  expect upload(signed_in("admin"), name, version, ">{name}\n{bases}\n").status() == 201
}

test "the admin adds versions, which anyone who is signed in can list" {
  with_server(() => {
    ann = joined("ann")
    expect upload(ann, "chr1", 1, "ACGT").status() == 403
    publish("chr1", 2, "ac\ngt")
    publish("chr1", 1, "ACG")
    expect anonymous().get("/references").status() == 401
    expect ann.get("/references").json_at("items.1")
      == `{"name":"chr1","version":2,"length":4,"md5":"f1f8f4bf413b16ad135722aa4591043e"}`
  })
}

test "a bad sequence is refused, with its line" {
  with_server(() => {
    admin = signed_in("admin")
    refused = upload(admin, "chr1", 1, ">chr1\nACGT\nAC-T")
    expect refused.status() == 400 and refused.contains("Line 3")
    expect admin.get("/references").int_at("items.size") == 0
  })
}

test "a version never changes" {
  with_server(() => {
    publish("chr1", 1, "ACGT")
    expect upload(signed_in("admin"), "chr1", 1, "TTTTT").status() == 409
    with db.Pool = db.new_pool(), db.Db = test_db.of_scene() {
      expect db.execute("update reference set bases = 'TTTTT'") fails error.Error {
        status: 500,
        ..,
      }
    }

    expect signed_in("admin").get("/references").int_at("items.0.length") == 4
  })
}
