// Short ways to read a reply, so that a scene can compare it with one line of text.
import server/scenarios { Reply }

// The values of these fields. Both the names and the values have spaces between them.
pub fn fields(reply: Reply, names: Str, prefix: Str = "") -> Text {
  names.words().map(name => reply.json_at("{prefix}{name}").replace(`"`, "")).join(" ")
}

// Those fields of each item of a list.
pub fn rows(reply: Reply, list: Str, names: Str) -> List<Text> {
  List.filled_by(reply.int_at("{list}.size"), i => fields(reply, names, "{list}.{i}."))
}

pub fn refusal_in(reply: Reply) -> Text { "{reply.status()} {reply.text_at("error")}" }
