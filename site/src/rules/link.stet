// A route as text that can go in an address, so that it can be sent to the team.
import codec
import json
import ./route { Route }

pub fn encode(route: Route) -> Text { codec.base64_url(json.encode(route)) }

pub fn decode(text: Str) -> Route? {
  json.try_decode<Route>(try (try codec.from_base64(text)).utf8())
}

test "a link holds the whole plan" (route: Route) { expect decode(encode(route)) == route }
