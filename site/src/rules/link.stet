// A plan as text that can go in an address, so that it can be sent to the team.
import codec
import json
import ./plan { Plan }

pub fn encode(plan: Plan) -> Text { codec.base64_url(json.encode(plan)) }

pub fn decode(text: Str) -> Plan? {
  json.try_decode<Plan>(try (try codec.from_base64(text)).utf8())
}

test "a link holds the whole plan" (plan: Plan) { expect decode(encode(plan)) == plan }
