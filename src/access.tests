import server/scenarios { anonymous, as_user }
import ./main
import ./scenes { app, with_server }

const app_routes: List<Str> = [
  "GET /neighborhoods",
  "GET /invitations",
  "POST /people",
  "GET /people/ann",
  "POST /people/ann/referral",
  "POST /people/ann/accept",
  "POST /people/ann/withdraw",
  "POST /people/ann/restore",
]

const manager_routes: List<Str> = [
  "GET /periods",
  "PUT /periods",
  "PUT /neighborhoods/docks",
  "GET /couriers",
  "PUT /couriers/cy",
  "DELETE /couriers/cy",
  "POST /imports",
  "GET /policy",
  "PATCH /policy",
  "POST /waves",
  "GET /capacity",
  "GET /hiring",
]

test "strangers are refused everywhere, and the app on the managers' routes" with scenarios {
  with_server(() => {
    guesser = anonymous().with_header("authorization", "Bearer [REDACTED]")
    for route in app_routes + manager_routes {
      [method, path] = route.words().list() else panic("a route has two words")
      expect anonymous().call(method, path, "").status() == 401
      expect guesser.call(method, path, "").status() == 401
      expect (app().call(method, path, "").status() == 403) == manager_routes.has(route)
    }
  })
}

test "a token that's in both lists has the app's role, and not a manager's" with scenarios {
  token = "a-token-that-is-in-both-lists"
  scenarios.run(
    main.main,
    settings: ["MANAGER_TOKENS=mia:{token}", "APP_TOKENS=app:{token}"],
    () => {
      caller = as_user("both").with_header("authorization", "Bearer {token}")
      expect caller.get("/neighborhoods").status() == 200
      expect caller.post("/waves", "").status() == 403 and caller.get("/capacity").status() == 403
    },
  )
}
