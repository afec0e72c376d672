import server/scenarios { kill, start }
import ./scenes { manager, put_periods, set_periods, with_server }

test "a city starts with no periods, and each set of them replaces the last" with scenarios {
  with_server(() => {
    expect manager().get("/periods").body == `{"shares":{}}`
    expect put_periods(`{"lunch":25,"dinner":75}`).body == `{"shares":{"lunch":25,"dinner":75}}`
    six = `{"a":0,"b":10,"c":20,"d":30,"e":39,"f":1}`
    set_periods(six)
    kill()
    start([])
    expect manager().get("/periods").json_at("shares") == six
    set_periods("\{}")
    expect manager().get("/periods").body == `{"shares":{}}`
  })
}

test "there are up to six periods, named like ids, whose whole shares add up to 100"
    with scenarios {
  with_server(() => {
    set_periods(`{"lunch":100}`)
    for shares in [
      `{"lunch":25,"dinner":74}`,
      `{"lunch":25,"dinner":76}`,
      `{"lunch":0}`,
      `{"lunch":101,"dinner":-1}`,
      `{"lunch":24.5,"dinner":75.5}`,
      `{"lunch":50,"lunch":50}`,
      `{"late night":100}`,
      `{"":100}`,
      `{"a":0,"b":10,"c":20,"d":30,"e":39,"f":1,"g":0}`,
      "null",
    ] {
      expect put_periods(shares).status() == 400
    }

    expect manager().put("/periods", "\{}").status() == 400
    expect manager().get("/periods").json_at("shares") == `{"lunch":100}`
  })
}
