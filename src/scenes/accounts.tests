// Joining, logging in and being given a role.
import server/scenarios
import ./helpers/rooms { padlock }
import ./helpers/staff { hire, owner, set_role, with_server }

with scenarios

test "only the owner gives roles, and one that's taken away ends at once" {
  with_server(() => {
    (olga, lea) = (owner(), hire("lea", :lead))
    listed = olga.get("/members")
    expect listed.text_at("items.0.role") == "owner" and listed.text_at("items.1.role") == "lead"
    (olga_id, lea_id) = (listed.text_at("items.0.id"), listed.text_at("items.1.id"))

    expect lea.get("/members").status() == 403
    expect set_role(lea, lea_id, :host) == 403
    expect set_role(olga, lea_id, :owner) == 403
    expect set_role(olga, olga_id, :guest) == 403
    expect set_role(olga, "nobody", :host) == 404

    expect lea.put("/puzzle-types/padlock", padlock).status() == 201
    expect set_role(olga, lea_id, :builder) == 204
    expect lea.put("/puzzle-types/padlock", padlock).status() == 403
  })
}
