// An invitation lasts only while whoever last sent it could still send it.
import tasks
import server/scenarios {
  TestClient, anonymous, checkpoint, consistently, kill, set_peer, start, wait,
}
import ./account { mailed_code, signed_in }
import ./main { play }
import ./people
import ./people { id_of, invited }
import ./reset
import ./roles { Role }

with scenarios

// Returns the code in the link that they're mailed.
fn invite(sender: TestClient, name: Str, role: Role = :writer) -> Text {
  since = checkpoint()
  sender.send(Server.people.invite(name, "{name}@example.com", role))
  mailed_code(name, since)
}

// Follows a link, and returns whether they can then sign in.
fn joins(name: Str, code: Str) -> Bool {
  _ = anonymous().send(Server.reset.set_password(code, "a-password")) fails _
  anonymous().post_call(Server.account.sign_in("{name}@example.com", "a-password")).status() == 200
}

fn is_shut_out(name: Str, code: Str) -> Bool {
  since = checkpoint()
  anonymous().send(Server.reset.send_link("{name}@example.com"))
  consistently(30s, () => since.outgoing_calls("MAIL").is_empty()) and not joins(name, code)
}

test "disabling someone ends the invitations that they were the last to send, for good" {
  play(() => {
    (admin, (pat, pat_id)) = (signed_in("admin"), invited("pat", :publisher))
    (to_ann, to_bo, _) = (invite(pat, "ann"), invite(pat, "bo"), invite(pat, "cy"))
    expect joins("ann", to_ann)
    to_cy = invite(admin, "cy")
    wait(1h)  // A reset isn't mailed soon after an invitation.
    admin.send(Server.people.set_disabled(pat_id, true))
    expect signed_in("ann").send(Server.account.my_name()) == "ann" and joins("cy", to_cy)
    expect is_shut_out("bo", to_bo)

    kill()
    start([])
    expect is_shut_out("bo", to_bo)
    admin.send(Server.people.set_disabled(pat_id, false))
    expect is_shut_out("bo", to_bo)

    anew = invite(admin, "bo")
    expect not joins("bo", to_bo) and joins("bo", anew)
  })
}

test "a demotion ends the invitations that the new role couldn't send, for good" {
  play(() => {
    (admin, (dee, dee_id)) = (signed_in("admin"), invited("dee", :admin))
    (to_eve, to_fay) = (invite(dee, "eve", :admin), invite(dee, "fay"))
    admin.send(Server.people.set_role(dee_id, :publisher))
    expect not joins("eve", to_eve) and joins("fay", to_fay)
    admin.send(Server.people.set_role(dee_id, :admin))
    expect not joins("eve", to_eve)
  })
}

test "an invitation ends even if its mail is held up, or whoever it's for is disabled" {
  play(() => {
    (admin, (pat, pat_id)) = (signed_in("admin"), invited("pat", :publisher))
    _ = invite(pat, "ann")
    admin.send(Server.people.set_disabled(id_of(admin, "ann"), true))
    set_peer("smtp", :down)
    pat.send(Server.people.invite("bo", "bo@example.com", :writer))
    wait(5s)
    admin.send(Server.people.set_disabled(pat_id, true))
    since = checkpoint()
    set_peer("smtp", :ok)
    wait(10m)
    expect since.outgoing_calls("MAIL").is_empty()
    expect admin.send(Server.people.list()).map(it => it.name) == ["Admin", "pat"]
  })
}

test "no invitation is left if its sender goes just as it's sent or accepted" {
  set_time_limit(2m)
  play(() => {
    (admin, (pat, pat_id)) = (signed_in("admin"), invited("pat", :publisher))
    (to_ann, is_demotion) = (invite(pat, "ann"), each(true, false))
    (_, _, has_joined) = simulate(
      only: [],
      () => tasks.all(
        () => if is_demotion {
          admin.send(Server.people.set_role(pat_id, :writer))
        } else {
          admin.send(Server.people.set_disabled(pat_id, true))
        },
        () => pat.post_call(Server.people.invite("bo", "bo@example.com", :writer)),
        () => joins("ann", to_ann),
      ),
    )

    left = admin.send(Server.people.list()).map(it => it.name)
    expect left == (if has_joined { ["Admin", "pat", "ann"] } else { ["Admin", "pat"] })
  })
}

type Sender = pat | dee
type Guest = ann | bo | cy

// The first admin makes each change to an account.
type Step =
  | invite(Sender, Guest, Role)
  | invite_as_admin(Guest)
  | join(Guest)
  | give_role(Sender, Role)
  | give_guest_role(Guest, Role)
  | disable(Sender)
  | enable(Sender)

// `sender` is none for the first admin.
data Sent { sender: Sender?, role: Role, code: Text, has_ended: Bool = false }

// A plain model of who may still join, beside the real server.
data Office {
  admin: TestClient,
  staff: Map<Sender, (TestClient, Role)>,
  unaccepted: Map<Guest, Sent> = Map(),
  joined: Set<Guest> = Set(),
}

fn Office.send(edit self, sender: Sender?, guest: Guest, role: Role) {
  client = if sender is some(it) { @staff[it].0 } else { @admin }
  code = invite(client, guest.name, role) catch refusal {
    expect refusal.kind is :forbidden | :signed_out or @joined.has(guest)
    return
  }

  @unaccepted[guest] = Sent { sender, role, code }
}

fn Office.end(edit self, sender: Sender, roles: [Role]) {
  for _, edit sent in @unaccepted {
    if sent.sender == sender and roles.has(sent.role) { sent.has_ended = true }
  }
}

fn Office.carry_out(edit self, step: Step) {
  admin = copy @admin
  match step {
    :invite(sender, guest, role) => @send(sender, guest, role)
    :invite_as_admin(guest) => @send(none, guest, :writer)
    :join(guest) => {
      sent = @unaccepted.swap_remove(guest) else return
      expect joins(guest.name, sent.code) == not sent.has_ended
      if not sent.has_ended { @joined.add(guest) }
    }
    :give_role(sender, role) => {
      admin.send(Server.people.set_role(id_of(admin, sender.name), role))
      was = replace(edit @staff[sender].1, role)
      if role is :writer { @end(sender, Role.all) }
      if role is :publisher and was is :admin { @end(sender, [:publisher, :admin]) }
    }
    :give_guest_role(guest, role) => {
      edit sent = @unaccepted.get(guest) else return
      if sent.has_ended { return }
      admin.send(Server.people.set_role(id_of(admin, guest.name), role))
      sent.role = role
    }
    :disable(sender) => {
      admin.send(Server.people.set_disabled(id_of(admin, sender.name), true))
      @end(sender, Role.all)
    }
    :enable(sender) => {
      admin.send(Server.people.set_disabled(id_of(admin, sender.name), false))
      @staff[sender].0 = signed_in(sender.name)
    }
  }
}

type Steps = List<Step> where it.size <= 12

test "just those whose invitation hasn't been ended can join" (first_role: Role, steps: Steps) {
  set_time_limit(5m)
  play(() => {
    var office = Office { admin: signed_in("admin"), staff: Map() }
    office.staff[:pat] = (invited("pat", :publisher).0, :publisher)
    office.staff[:dee] = (invited("dee", :admin).0, :admin)
    opening: List<Step> = [:invite(:pat, :ann, :writer), :invite(:dee, :bo, first_role)]
    for step in opening + steps + Guest.all.map(guest => Step.join(guest)) {
      office.carry_out(step)
    }

    // People who have joined stay.
    for guest in office.joined {
      expect signed_in(guest.name).send(Server.account.my_name()) == guest.name
    }
  })
}
