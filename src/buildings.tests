import keys
import server/scenarios
import ./office { add_person, created, object, with_server }

with scenarios
with Keys, keys.KeyChecks = office.fake_keys()

test "facilities staff add and rename buildings, whose names differ" {
  with_server(() => {
    (ann, fay) = (add_person("ann", none).client, add_person("fay", none, "facilities").client)
    expect ann.post("/buildings", `{"name": "North"}`).status() == 403
    id = created(fay.post("/buildings", `{"name": "North"}`))
    expect fay.post("/buildings", `{"name": "North"}`).status() == 409
    expect fay.patch("/buildings/{id}", `{"name": "Annex"}`).status() == 200
    expect ann.get("/buildings").json_at("items") == "[{object("'id':{id},'name':'Annex'")}]"
  })
}
