import server/scenarios
import ./workshop { id_of, sign_up, with_server }

test "a steward appoints others, and only the head steward dismisses them" with scenarios {
  with_server(() => {
    (sam, ann, bo) = (workshop.log_in("sam"), sign_up("ann"), sign_up("bo"))
    (appoint, dismiss) = (`{"is_steward":true}`, `{"is_steward":false}`)
    expect ann.put("/members/{id_of("ann")}/role", appoint).status() == 403
    expect sam.put("/members/{id_of("ann")}/role", appoint).status() == 200
    expect ann.put("/members/{id_of("bo")}/role", appoint).status() == 200

    expect ann.put("/members/{id_of(each("bo", "sam"))}/role", dismiss).status() == 403
    expect sam.put("/members/{id_of("bo")}/role", dismiss).status() == 200
    expect bo.get("/members").status() == 403
  })
}
