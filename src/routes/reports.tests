import server/scenarios { anonymous, kill, start }
import /src/office { refusal, signed_in, with_server }

with scenarios

const vat = `{"code":"vat","name":"VAT return","frequency":"quarterly","basis":"calendar_year",`
  + `"terms":{"deadline":{"days":20}}}`

test "a partner defines a report, whose code is then taken even after a crash" {
  with_server(() => {
    pat = signed_in("pat")
    expect anonymous().post("/reports", vat).status() == 401
    expect pat.post("/reports", vat).text_at("frequency") == "quarterly"
    kill()
    start([])
    expect refusal(pat.post("/reports", vat)) == "409 taken"
  })
}

test "a report with a bad field is refused" {
  with_server(() => {
    (good, bad) =
      each((`"vat"`, `"V/T"`), ("VAT return", " "), ("quarterly", "weekly"), ("20", "-1"))
    expect signed_in("pat").post("/reports", vat.replace(good, bad)).status() == 400
  })
}
