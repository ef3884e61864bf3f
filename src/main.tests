// Tests of the whole server, which find each route by themselves.
import server/access_test { Customer }
import server/request_search
import server/scenarios
import ./desk { log_in, new_key, new_operator, queue, with_server }

with scenarios

fn set_up_team(name: Str) -> Customer {
  admin = log_in("admin")
  operator = new_operator(admin, name)
  _ = queue(operator, name)
  _ = new_key(admin, name)
  Customer { people: [operator], staff: [admin], staff_only: ["/operators/*", "/keys/*"] }
}

// The team shares all of its data, so this tests the roles, and that a stranger gets nothing.
test "each route refuses those who may not use it" {
  set_time_limit(5m)
  access_test.run(with_server, set_up_team, [:shared("/*")])
}

// This sends thousands of generated requests, and fails if one breaks a rule in state.stet, causes
// a panic or gets a 500.
test "no sequence of requests breaks a rule" (seed: request_search.Seed) {
  request_search.run(with_server, seed, set_up_team)
}
