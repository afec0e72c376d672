// The health check.
import server/http

pub fn add_routes(edit router: http.Router<Text>) { router.health("/healthz", () => true) }
