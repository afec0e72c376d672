import json
import server/scenarios
import ./scenes { manager, set_policy, with_server }

test "a patch changes only the settings that it names, and only within their ranges"
    with scenarios {
  with_server(() => {
    set_policy(`{"invitation_hours":24}`)
    set_policy(`{"max_wave_size":10}`)
    for patch in [`{"acceptance_percent":0}`, `{"max_wave_size":5001}`, `{"invitation_days":1}`] {
      expect manager().patch("/policy", patch).status() == 400
    }

    expect manager().get("/policy").body
      == json.encode(Policy { invitation_hours: 24, max_wave_size: 10 })
  })
}
