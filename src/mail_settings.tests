import server/scenarios { checkpoint, start, wait }
import ./field_work { Field, answer }
import ./main { play }
import ./people
import ./samples { spot_of }

test "while a setting is missing, there's one warning, nobody is invited, and mail waits"
    with scenarios {
  (name, value) = each(("MAIL_FROM", "app@example.com"), ("SITE_URL", "https://app.example"))
  play(() => {
    field = Field()
    field.lay("S2", 600)
    since = checkpoint()
    start(["{name}="])
    wait(10m)
    [warning] = since.log_lines().filter(line => line.contains("warn")) else never
    expect warning.contains("mail can't be sent") and warning.contains(name)

    refusal = "This site can't send email yet."
    inviting = Server.people.invite("Di", "di@example.com", :landowner)
    expect field.add(spot_of("Ann", 100)) fails e and e.message == refusal
    expect field.paste(["100,Well,Ann,ann@example.com"]) fails e and e.message == refusal
    expect field.ines.send(inviting) fails e and e.message == refusal
    answer(field.bo, [600], :refuse)
    wait(10m)
    expect field.standing(600) is :refused and since.outgoing_calls("MAIL").is_empty()

    start(["{name}={value}"])
    wait(30m)
    expect since.outgoing_calls("MAIL").size == 3
    for reader in ["admin", "ines", "raul"] {
      [sent] = since.outgoing_calls("MAIL {reader}@") else never
      expect sent.contains("Aconcagua crossing: 600 m\n")
    }
  })
}
