import server/scenarios { wait }
import ./office { close_on, incorporate, merge, periods_of, refusal, take_on, with_office }

with scenarios

test "a closure makes a short last period, until it's undone" {
  with_office(cleo => {
    take_on(cleo, "acme", "accounts")
    expect refusal(close_on(cleo, "acme", "2025-02-09")) == "409 before_incorporation"
    expect close_on(cleo, "acme", "2026-03-15").text_at("company.last_day") == "2026-03-15"
    expect periods_of(cleo, "acme", "accounts", "end") == ["2025-12-31", "2026-03-15"]
    expect refusal(cleo.patch("/companies/acme", `{"incorporated":"2026-03-16"}`))
      == "409 before_incorporation"

    expect cleo.delete("/companies/acme/closure").status() == 200
    expect periods_of(cleo, "acme", "accounts", "end") == ["2025-12-31", "2026-12-31", "2027-12-31"]
  })
}

test "once a merger takes effect, the successor answers for the absorbed company's returns" {
  with_office(cleo => {
    for code in ["a", "b", "c"] { take_on(cleo, code, "accounts") }
    expect merge(cleo, "a", "b", "2026-03-15").status() == 200
    expect merge(cleo, "b", "c", "2027-03-01").status() == 200
    expect periods_of(cleo, "a", "accounts", "end") == ["2025-12-31", "2026-03-15"]
    expect periods_of(cleo, "c", "accounts", "end") == ["2025-12-31", "2026-12-31", "2027-12-31"]

    expect cleo.get("/companies/a/periods/accounts").text_at("responsible") == "b"
    wait(24h)
    expect cleo.get("/companies/a/periods/accounts").text_at("responsible") == "c"
  })
}

test "a successor has to exist on the day after the merger, whichever company is changed" {
  with_office(cleo => {
    for code in ["a", "b"] { incorporate(cleo, code) }
    expect refusal(merge(cleo, "a", "nobody", "2026-03-15")) == "409 unknown_company"
    expect refusal(merge(cleo, "a", "a", "2026-03-15")) == "409 no_successor"
    expect merge(cleo, "a", "b", "2026-03-15").status() == 200

    expect refusal(merge(cleo, "b", "a", "2026-03-14")) == "409 no_successor"
    expect refusal(close_on(cleo, "b", "2026-03-15")) == "409 no_successor"
    expect refusal(cleo.patch("/companies/b", `{"incorporated":"2026-03-17"}`))
      == "409 no_successor"
    expect cleo.patch("/companies/b", `{"incorporated":"2026-03-16"}`).status() == 200
  })
}
