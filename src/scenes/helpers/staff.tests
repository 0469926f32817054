// The server that a scene runs, on a simulated network, disk and clock, and the people who call it.
import json
import server/scenarios { Reply, TestClient, anonymous, as_user }
import /src/access { Role }
import /src/main

pub fn with_server(scene: fn()) {
  scenarios.run(main.main, settings: ["OWNER_NAME=olga", "OWNER_PASSWORD=olga password"], scene)
}

// The path is /join or /login. Everyone's password is their name and the word "password".
pub fn send_password(path: Str, name: Str) -> Reply {
  anonymous().post(path, "name={name}&password={name}+password", :form)
}

pub fn enter(path: Str, name: Str) -> TestClient {
  as_user(name).with_login(send_password(path, name))
}

pub fn owner() -> TestClient { enter("/login", "olga") }

// Someone who joins, and is given this role by the owner.
pub fn hire(name: Str, role: Role) -> TestClient {
  joined = send_password("/join", name)
  expect set_role(owner(), joined.text_at("id"), role) == 204
  as_user(name).with_login(joined)
}

pub fn set_role(by: TestClient, id: Str, role: Role) -> Int {
  by.put("/members/{id}/role", json.object().put("role", role.name).finish()).status()
}

// This client sends the same idempotency key with every request.
pub fn repeating(client: TestClient) -> TestClient { client.with_header("idempotency-key", "k") }
