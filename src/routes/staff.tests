import tasks
import server/scenarios { anonymous }
import /src/office { hire, refusal, signed_in, with_server }

with scenarios

const as_clerk = `{"role":"clerk","disabled":false}`

test "only a partner adds staff or changes their access" {
  with_server(() => {
    pat = signed_in("pat")
    id = hire(pat, "cleo", "clerk")
    cleo = signed_in("cleo")
    person = `{"name":"max","password":"max password","role":"partner"}`
    promotion = `{"role":"partner","disabled":false}`
    expect anonymous().post("/staff", person).status() == 401
    expect cleo.post("/staff", person).status() == 403
    expect cleo.put("/staff/{id}/access", promotion).status() == 403
    expect cleo.get("/staff").text_at("staff.1.role") == "clerk"

    expect pat.put("/staff/{id}/access", promotion).text_at("role") == "partner"
    expect cleo.post("/staff", person).status() == 201
    expect refusal(cleo.post("/staff", person)) == "409 taken"
    expect pat.put("/staff/nobody/access", promotion).status() == 404
  })
}

test "a disabled clerk is shut out until they're enabled again" {
  with_server(() => {
    pat = signed_in("pat")
    id = hire(pat, "cleo", "clerk")
    cleo = signed_in("cleo")
    expect pat.put("/staff/{id}/access", `{"role":"clerk","disabled":true}`).status() == 200
    expect cleo.get("/staff").status() == 401
    expect pat.put("/staff/{id}/access", as_clerk).status() == 200
    expect signed_in("cleo").get("/staff").status() == 200
  })
}

test "the office keeps a partner, even if two demote each other at once" {
  with_server(() => {
    pat = signed_in("pat")
    ids = [hire(pat, "max", "partner"), pat.get("/staff").text_at("staff.0.id")]
    expect refusal(pat.put("/staff/{ids[1]}/access", as_clerk)) == "409 own_account"

    partners = [pat, signed_in("max")]
    statuses = simulate(only: [], () => {
      tasks.map_index(2, i => partners[i].put("/staff/{ids[i]}/access", as_clerk).status())
    })

    expect statuses.sorted() == [200, 403]
  })
}

test "a new password replaces the old one" {
  with_server(() => {
    change = `{"old_password":"pat password","new_password":"another password"}`
    expect signed_in("pat").put("/me/password", change).status() == 200
    expect anonymous().post("/login", "name=pat&password=pat+password", :form).status() == 401
    expect anonymous().post("/login", "name=pat&password=another+password", :form).status() == 200
  })
}
