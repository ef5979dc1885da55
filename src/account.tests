import json
import test_tabs { css, open_tab }
import server/scenarios { anonymous, checkpoint, last_as_reply, wait }
import ./ferry { email_of, hire, sign_in_by_form, signed_in }
import ./main { play, play_with }
import ./people
import ./reset

test "signing in takes the right password, which its owner can change" with scenarios, test_tabs {
  play(() => {
    (_, tab) = (hire("ann"), open_tab("/"))
    sign_in_by_form(tab, "ann", "a-wrong-one")
    expect tab.is_visible("Those details don't match an account.")
    sign_in_by_form(tab, "ann", "a-password")
    tab.visit("/account")
    tab.type("Current password", "a-password")
    tab.type("New password", "another-password")
    tab.click("Change password")
    expect tab.is_visible("Your password has been changed.")
  })
}

test "a stranger can't ask for an account, with or without a code" with scenarios {
  code: Text? = each(none, some(""), some("123456"))
  play(() => {
    body = json.fill(
      `{"name": "Ann", "email": "ann@example.com", "password": "a-password", "code": ?}`,
      code,
    )

    reply = anonymous().post("/_calls/account/join", body)
    expect reply.status() == 403 and reply.contains("You need an invitation to join.")
    expect anonymous().send(Server.account.sign_in("ann@example.com", "a-password")) fails _
  })
}

test "a visitor is told to ask the cook, and has no way to make an account"
    with scenarios, test_tabs {
  play(() => {
    tab = open_tab("/")
    expect tab.is_visible("New to the crew? Ask the cook to invite you.")
    expect tab.texts(css("button, a")) == ["Sign in", "Forgot your password?"]
  })
}

test "each mail says how long its link lasts, and an unknown address is answered but not mailed"
    with scenarios {
  play(() => {
    start = checkpoint()
    _ = hire("Liv")
    invitation = last_as_reply(start.outgoing_calls("MAIL liv@example.com"))
    expect invitation.header("subject") == "You're invited to Too Soon for Fish Soup"
    expect invitation.contains("within a week of being invited.")

    wait(11m)
    since = checkpoint()
    replies =
      ["Nobody", "Liv"].map(name => anonymous().post_call(Server.reset.send_link(email_of(name))))
    expect replies.map(it => it.status()) == [200, 200] and replies[0].body == replies[1].body
    wait(1m)
    expect since.outgoing_calls("MAIL").size == 1
    mail = last_as_reply(since.outgoing_calls("MAIL liv@example.com"))
    expect mail.header("subject") == "Reset your password" and mail.contains("within an hour.")
  })
}

test "without its mail settings, the server lets the admin in, but refuses what needs a mail"
    with scenarios {
  play_with([], () => {
    (admin, reason) = (signed_in("admin"), "This site can't send email yet.")
    expect admin.send(Server.people.invite("Liv", "liv@example.com", :crew, :a)) fails e
      and e.message == reason
    expect admin.send(Server.crew.list()).map(it => copy it.name) == ["Admin"]
    expect anonymous().send(Server.reset.send_link("admin@example.com")) fails e
      and e.message == reason
  })
}
