import server/scenarios { as_user }
import ./main

test "a token that's in both lists has the app's role, and not a manager's" with scenarios {
  token = "a-token-that-is-in-both-lists"
  scenarios.run(
    main.main,
    settings: ["MANAGER_TOKENS=mia:{token}", "APP_TOKENS=app:{token}"],
    () => {
      caller = as_user("both").with_header("authorization", "Bearer {token}")
      expect caller.get("/neighborhoods").status() == 200
      expect caller.post("/waves", "").status() == 403 and caller.get("/capacity").status() == 403
    },
  )
}
