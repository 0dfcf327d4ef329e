// Scenes of signing in, and of who may add or change a member.
import json
import server/scenarios { TestClient, as_user }
import /src/main { with_server }
import /src/roles { Role }
import ./common {
  approve, close, id_of, log_in, member, new_batch, new_member, probe, restart_with_admin,
  set_access, team, team_with_probe, try_log_in,
}

with scenarios

test "only an admin adds members, and only the board declares a spacecraft" {
  with_server(() => {
    (eve, bob) = team()
    for client in [eve, bob] {
      expect client.post("/members", new_member("mal", :board)).status() == 403
    }

    expect eve.post("/spacecraft", probe).status() == 403
    expect eve.get("/members").text_at("members.2.role") == "board"
  })
}

test "a member who is demoted or disabled loses access at once" {
  with_server(() => {
    (root, bob) = (log_in("root"), member("bob", :board))
    path = "/members/{root.get("/members").text_at("members.1.id")}"
    expect bob.put(path, `{"role":"admin","disabled":false}`).status() == 403
    expect root.put(path, `{"role":"engineer","disabled":false}`).status() == 200
    expect bob.post("/spacecraft", probe).status() == 403
    expect root.put(path, `{"role":"board","disabled":true}`).status() == 200
    expect bob.post("/spacecraft", probe).status() == 401
    expect root.put(path, `{"role":"board","disabled":false}`).status() == 200
    expect log_in("bob").post("/spacecraft", probe).status() == 201
    expect root.put("/members/nobody", `{"role":"board","disabled":false}`).status() == 404
  })
}

test "signing out ends just that session" {
  with_server(() => {
    (first, second) = (member("eve", :engineer), log_in("eve"))
    expect first.post("/logout", "").status() == 204
    expect first.get("/spacecraft").status() == 401
    expect second.get("/spacecraft").status() == 200
  })
}

test "a member can replace the password that the admin gave them" {
  with_server(() => {
    eve = member("eve", :engineer)
    change = `{"old_password":"eve password","password":"known only to her"}`
    expect eve.post("/password", change).status() == 200
    expect try_log_in("eve", "eve password").status() == 401
    expect try_log_in("eve", "known only to her").text_at("role") == "engineer"
  })
}

test "a first admin disables an admin who has left, and other admins can't" {
  with_server(() => {
    (root, (eve, _)) = (log_in("root"), team_with_probe())
    (ann, _) = (member("ann", :admin), member("al", :admin))
    (path, ann_id) = (new_batch(eve), id_of("ann"))
    expect approve(ann, path).status() == 200
    for (client, name) in [(ann, "al"), (ann, "root"), (root, "root")] {
      expect set_access(client, id_of(name), :admin, disabled: true) == 403
    }

    for at in [0, 3, 4] {
      expect eve.get("/members").text_at("members.{at}.role") == "admin"
    }

    expect set_access(root, ann_id, :admin, disabled: true) == 200
    expect ann.get(path).status() == 401
    expect try_log_in("ann", "ann password").status() == 403
    expect eve.get(path).text_at("approved.by") == ann_id

    expect set_access(root, ann_id, :engineer, disabled: false) == 200
    expect close(log_in("ann"), path, 0).status() == 403
  })
}

// The role that the list of members shows for this one, and whether they're disabled.
fn access_of(client: TestClient, id: Str) -> (Text, Bool) {
  listed = json.parse(client.get("/members").body).at("members").items()
  shown = listed.first_where(it => it.at("id").text() == id) else panic("every member is listed")
  (shown.at("role").text(), shown.at("disabled").bool())
}

test "anyone but a first admin can be changed, and only by those who may" {
  (role, disabled) = (each(Role.all), each(false, true))
  with_server(() => {
    restart_with_admin("chief")
    root = log_in("root")
    callers: List<(Text, TestClient)> = [
      ("eve", member("eve", :engineer)),
      ("bob", member("bob", :board)),
      ("ann", member("ann", :admin)),
      ("root", root),
    ]

    for (name, caller) in callers {
      for protected in [id_of("root"), id_of("chief"), id_of(name)] {
        before = access_of(root, protected)
        expect set_access(caller, protected, role, disabled) == 403
        expect access_of(root, protected) == before
      }

      // A first admin makes each of these, and that never makes another first admin.
      for was in Role.all {
        for was_disabled in [false, true] {
          added = root.post("/members", new_member("{name}-{was.name}-{was_disabled}", :admin))
          id = added.text_at("id")
          expect set_access(root, id, was, was_disabled) == 200
          may = name == "root" or (name == "ann" and was != :admin)
          expect set_access(caller, id, role, disabled) == if may { 200 } else { 403 }
          expect access_of(root, id)
            == if may { (role.name, disabled) } else { (was.name, was_disabled) }
        }
      }
    }
  })
}

test "a first admin's account is handed over by changing its password" {
  with_server(() => {
    (leaver, _) = (log_in("root"), member("ann", :admin))
    change = `{"old_password":"root password","password":"known to the next"}`
    expect log_in("root").post("/password", change).status() == 200

    restart_with_admin("root")
    expect leaver.get("/members").status() == 401
    expect try_log_in("root", "root password").status() == 401
    successor = as_user("root").with_login(try_log_in("root", "known to the next"))
    expect set_access(successor, id_of("ann"), :admin, disabled: true) == 200
  })
}
