// Who's the owner after a restart, and when the server refuses to start.
import server/scenarios { TestClient, kill, start }
import /src/access { Role }
import /src/main
import ./helpers/replies { rows }
import ./helpers/staff { enter, hire, owner, set_role, with_server }

with scenarios

// An empty name is as good as none.
fn restart_for(name: Str) {
  start(["OWNER_NAME={name}", "OWNER_PASSWORD={name} password"])
}

// Stops the server, and checks that it doesn't start with this owner. Returns its last words.
fn refused_start(name: Str, password: Str) -> Text {
  if scenarios.program_is_running() { kill() }
  server = scenarios.start_command("OWNER_NAME='{name}' OWNER_PASSWORD='{password}'")
  expect server.wait_for_exit(1m) == 2
  expect server.stdout() == "" and not server.stderr().contains("listening")

  message = server.stderr().lines().last() else ""
  expect message.contains("a new name") and message.contains("no OWNER_NAME")
  message
}

// Each member's name and role, in the order that they joined.
fn roles_seen(by: TestClient) -> List<Text> { rows(by.get("/members"), "items", "name role") }

test "a new owner replaces the old one, who becomes a member like any other" {
  with_server(() => {
    olga = owner()
    _ = hire("hal", :host)
    restart_for("pia")
    for former in [olga, enter("/login", "olga")] {
      expect former.get("/rooms").status() == 403 and former.get("/members").status() == 403
    }

    pia = enter("/login", "pia")
    expect roles_seen(pia) == ["olga guest", "hal host", "pia owner"]
    expect set_role(pia, pia.get("/members").text_at("items.0.id"), :builder) == 204

    for name in ["olga", "hal", ""] {
      if name != "" { _ = refused_start(name, "{name} password") }
      restart_for("")
      expect roles_seen(pia) == ["olga builder", "hal host", "pia owner"]
    }
  })
}

test "the server doesn't start if it can't replace the owner" {
  with_server(() => {
    olga = owner()
    _ = enter("/join", "pia")
    expect refused_start("pia", "a good password").contains("isn't an owner")
    expect refused_start("quinn", "short").contains("password is too short")
    restart_for("")
    expect roles_seen(olga) == ["olga owner", "pia guest"]

    restart_for("quinn")
    quinn = enter("/login", "quinn")
    expect roles_seen(quinn) == ["olga guest", "pia guest", "quinn owner"]
    expect refused_start("olga", "olga password").contains("isn't an owner")
    restart_for("quinn")
    expect roles_seen(quinn) == ["olga guest", "pia guest", "quinn owner"]
  })
}

test "a server with no members doesn't start if it can't add its first owner" {
  scenarios.run(main.main, () => {
    expect refused_start("olga", "short").contains("password is too short")
    expect refused_start("olga", "").contains("OWNER_PASSWORD isn't set")
    expect refused_start(" ", "olga password").contains("isn't a valid name")
  })
}

type Person = olga | hal | pia | quin
type Attempt = usual | in_capitals | with_bad_name | with_bad_password | with_no_password

test "after any two restarts, the server only runs if OWNER_NAME is empty or the sole owner" {
  set_time_limit(5m)
  names: List<Person?> = [none, :olga, :hal, :pia, :quin]
  restarts = [(each(names), each(Attempt.all)), (each(names), each(Attempt.all))]
  with_server(() => {
    var clients = Map.of_pairs([(Person.olga, owner()), (Person.hal, hire("hal", :host))])
    var latest = Person.olga
    for (named, attempt) in restarts {
      name = if named is some(person) { person.name } else { "" }
      (spelling, password): (Text, Text) = match attempt {
        :usual => (name, "{name} password")
        :in_capitals => (name.upper_ascii(), "{name} password")
        :with_bad_name => (" ", "{name} password")
        :with_bad_password => (name, "short")
        :with_no_password => (name, "")
      }

      is_new =
        named is some(person) and not clients.has(person) and attempt is :usual | :in_capitals
      if is_new or spelling == "" or spelling.lower_ascii() == latest.name {
        start(["OWNER_NAME={spelling}", "OWNER_PASSWORD={password}"])
      } else {
        _ = refused_start(spelling, password)
        restart_for("")
      }

      if is_new and named is some(person) {
        clients[person] = enter("/login", name)
        latest = person
      }

      listed = clients[latest].get("/members")
      expect listed.int_at("items.size") == clients.size
      for i, person in clients.keys() {
        role: Role = if person == latest { :owner } else if person is :hal { :host } else { :guest }
        expect listed.text_at("items.{i}.role") == role.name
        expect clients[person].get("/rooms").status() == if role is :guest { 403 } else { 200 }
      }
    }
  })
}

test "an owner who joined after many others is replaced too" {
  with_server(() => {
    for i in 0..200 { _ = enter("/join", "guest{i}") }
    restart_for("pia")
    pia = enter("/login", "pia")
    expect pia.get("/members").status() == 200
    restart_for("quin")
    expect pia.get("/members").status() == 403
  })
}

test "whatever fails as the owner is replaced, just one of the two has an owner's rights" {
  with_server(() => {
    olga = owner()
    kill()
    simulate(() => {
      restart_for("pia")
      expect olga.get("/members").end is not :status(200)
    })

    expect olga.get("/rooms").status() == 403

    // If the clock was set back, pia is listed first.
    expect roles_seen(enter("/login", "pia")).sorted() == ["olga guest", "pia owner"]
  })
}
