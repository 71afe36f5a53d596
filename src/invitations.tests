// An invitation lasts only while whoever last sent it could still send it.
import server/scenarios { wait }
import server/scenarios { TestClient, anonymous, checkpoint, consistently, kill, start }
import ./account { mailed_code, signed_in }
import ./main { play }
import ./people
import ./people { invited }
import ./reset
import ./roles { Role }

with scenarios

// Returns the code in the link that they're mailed.
fn invite(sender: TestClient, name: Str, role: Role = :writer) -> Text {
  since = checkpoint()
  sender.send(Server.people.invite(name, "{name}@example.com", role))
  mailed_code(name, since)
}

// Follows a link, and returns whether they can then sign in.
fn joins(name: Str, code: Str) -> Bool {
  _ = anonymous().send(Server.reset.set_password(code, "a-password")) fails _
  anonymous().post_call(Server.account.sign_in("{name}@example.com", "a-password")).status() == 200
}

fn is_shut_out(name: Str, code: Str) -> Bool {
  since = checkpoint()
  anonymous().send(Server.reset.send_link("{name}@example.com"))
  consistently(30s, () => since.outgoing_calls("MAIL").is_empty()) and not joins(name, code)
}

test "disabling someone ends the invitations that they were the last to send, for good" {
  play(() => {
    (admin, (pat, pat_id)) = (signed_in("admin"), invited("pat", :publisher))
    (to_ann, to_bo, _) = (invite(pat, "ann"), invite(pat, "bo"), invite(pat, "cy"))
    expect joins("ann", to_ann)
    to_cy = invite(admin, "cy")
    wait(1h)  // A reset isn't mailed soon after an invitation.
    admin.send(Server.people.set_disabled(pat_id, true))
    expect signed_in("ann").send(Server.account.my_name()) == "ann" and joins("cy", to_cy)
    expect is_shut_out("bo", to_bo)

    kill()
    start([])
    expect is_shut_out("bo", to_bo)
    admin.send(Server.people.set_disabled(pat_id, false))
    expect is_shut_out("bo", to_bo)

    anew = invite(admin, "bo")
    expect not joins("bo", to_bo) and joins("bo", anew)
  })
}

test "a demotion ends the invitations that the new role couldn't send, for good" {
  play(() => {
    (admin, (dee, dee_id)) = (signed_in("admin"), invited("dee", :admin))
    (to_eve, to_fay) = (invite(dee, "eve", :admin), invite(dee, "fay"))
    admin.send(Server.people.set_role(dee_id, :publisher))
    expect not joins("eve", to_eve) and joins("fay", to_fay)
    admin.send(Server.people.set_role(dee_id, :admin))
    expect not joins("eve", to_eve)
  })
}
