// Joining, logging in and being given a role.
import server/scenarios { anonymous, kill, start }
import ./helpers/replies { refusal_in }
import ./helpers/rooms { padlock }
import ./helpers/staff { hire, owner, send_password, set_role, with_server }

with scenarios

test "logging out ends just that session, even after a crash" {
  with_server(() => {
    sessions = [owner(), owner()]
    expect sessions[0].post("/logout", "").status() == 204
    expect sessions.map(olga => olga.get("/rooms").status()) == [401, 200]

    kill()
    start([])
    expect sessions.map(olga => olga.get("/rooms").status()) == [401, 200]
  })
}

test "a wrong password is refused, and so is a member's name in capitals" {
  with_server(() => {
    guess = anonymous().post("/login", "name=olga&password=another+password", :form)
    expect refusal_in(guess) == "401 bad_password"
    expect refusal_in(send_password("/join", "OLGA")) == "409 taken"
  })
}

test "only the owner gives roles, and one that's taken away ends at once" {
  with_server(() => {
    (olga, lea) = (owner(), hire("lea", :lead))
    listed = olga.get("/members")
    expect listed.text_at("items.0.role") == "owner" and listed.text_at("items.1.role") == "lead"
    (olga_id, lea_id) = (listed.text_at("items.0.id"), listed.text_at("items.1.id"))

    expect lea.get("/members").status() == 403
    expect set_role(lea, lea_id, :host) == 403
    expect set_role(olga, lea_id, :owner) == 403
    expect set_role(olga, olga_id, :guest) == 403
    expect set_role(olga, "nobody", :host) == 404

    expect lea.put("/puzzle-types/padlock", padlock).status() == 201
    expect set_role(olga, lea_id, :builder) == 204
    expect lea.put("/puzzle-types/padlock", padlock).status() == 403
  })
}
