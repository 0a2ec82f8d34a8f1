#!/usr/bin/env python3
"""Times each part of a final list of Iceland's size in a real browser, for people who act for few,
many or all of its owners."""
import datetime
import json
import random

from built_server import PASSWORD, URL, invited, running_server, wait_for
from chromium import open_tab

VESSELS, OWNERS, CORRECTIONS = 1_500, 900, 300
LIMIT_SECONDS = 3


def owner_name(i):
    return f"Útgerð {i:03}"


def section(i):
    return f".own-quota[aria-label='{owner_name(i)}']"


def name_agent(office, name, owners):
    ids = {owner["name"]: owner["id"] for owner in office.call("owners/all")}
    agent = invited(office, ids[owner_name(owners[0])], name)
    for i in owners[1:]:
        office.call("representatives/add", owner_id=ids[owner_name(i)], name=name, email=f"{name}@example.com")
    return agent


def draft(office):
    rng = random.Random(1)
    fleet = [
        {"number": i + 1, "name": f"Skip {i + 1}", "owner": owner_name(i % OWNERS), "share": rng.randrange(1, 1_000)}
        for i in range(VESSELS)
    ]
    list_id = office.call("lists/create", terms={"species": "Cod", "year": 2027, "allowed_catch": 200_000_000, "cap": 0.25})
    office.call("vessels/add_all", list_id=list_id, entries=fleet)
    return list_id, fleet


def contest(office, agent, list_id, fleet):
    """Publishes the list, and upholds a correction for each of the first owners."""
    deadline = datetime.datetime.now(datetime.timezone.utc) + datetime.timedelta(seconds=20)
    version = office.call("lists/one", id=list_id)["version"]
    office.call("publishing/provisional", seen=version, deadline=deadline.isoformat(timespec="seconds"))
    upheld = [{"number": vessel["number"], "share": vessel["share"] + 50} for vessel in fleet[:CORRECTIONS]]
    for it in upheld:
        plea = {"share": it["share"], "grounds": "It was recorded wrongly."}
        agent.call("objections/lodge", list_id=list_id, number=it["number"], plea=plea)
    for objection in office.call("objections/all", list_id=list_id):
        office.call("deciding/decide", seen=objection, verdict="upheld", reply="Agreed.")
    return upheld


def publish_final(office, list_id, upheld):
    wait_for("the deadline", lambda: not office.call("lists/takes_objections", id=list_id))
    office.call("publishing/final", seen={"list_id": list_id, "upheld": upheld, "transfers": []})


def sign_in(tab, name):
    tab.seconds_to_show("pre", lambda: tab.visit(f"{URL}/healthz"))
    body = json.dumps({"email": f"{name}@example.com", "password": PASSWORD})
    request = json.dumps({"method": "POST", "headers": {"content-type": "application/json"}, "body": body})
    assert tab.run(f"fetch('/_calls/account/sign_in', {request}).then(reply => reply.ok)")


def check_in_time(tab, what, selector, step):
    seconds = tab.seconds_to_show(selector, step)
    print(f"{what}: {seconds:.2f} s", flush=True)
    assert seconds < LIMIT_SECONDS, f"{what} took {seconds:.1f} s"


def open_list(tab, name, list_id):
    sign_in(tab, name)
    check_in_time(tab, f"{name} opens the list", ".own-quota", lambda: tab.visit(f"{URL}/lists/{list_id}"))


def click(tab, what, target, selector):
    script = f"document.querySelector({json.dumps(target)}).click()"
    check_in_time(tab, f"  going to {what}", selector, lambda: tab.run(script))


def go_to_tab(tab, label, selector):
    script = f"[...document.querySelectorAll('[role=tab]')].find(it => it.innerText == '{label}').click()"
    check_in_time(tab, f"  going to {label}", selector, lambda: tab.run(script))


def go_to_owner(tab, i):
    script = f"""{{
        const field = document.querySelector('.owner-choice select')
        field.value = [...field.options].find(it => it.text == '{owner_name(i)}').value
        for (const kind of ['input', 'change']) field.dispatchEvent(new Event(kind, {{ bubbles: true }}))
    }}"""
    check_in_time(tab, f"  going to {owner_name(i)}", section(i), lambda: tab.run(script))


def check_every_part(tab, name, list_id, owners):
    """Returns all that's shown of the last owner."""
    open_list(tab, name, list_id)
    for label, table in [("What changed", "Changes"), ("Vessels", "Vessels"), ("Owners", "Owners")]:
        go_to_tab(tab, label, f"table[aria-label={table}]")
        go_to_tab(tab, "Your quota", ".own-quota")
    if len(owners) > 1:
        for i in (owners[len(owners) // 2], owners[0], owners[-1]):
            go_to_owner(tab, i)
    [shown] = tab.texts(section(owners[-1]))
    click(tab, "the next corrections", ".preview [aria-label='Next page']", ".preview [aria-label='Previous page']:enabled")
    click(tab, "all the lists", "a.brand", ".list-cards .own")
    click(tab, "this list again", ".list-cards a", ".own-quota")
    return shown


def run(office, tab):
    list_id, fleet = draft(office)
    last = CORRECTIONS - 1
    people = {f"agent{count}": range(last + 1 - count, last + 1) for count in (1, 30, 300)}
    people["everyones"] = [*range(last + 1, OWNERS), *range(last + 1)]
    agents = [name_agent(office, name, owners) for name, owners in people.items()]
    publish_final(office, list_id, contest(office, agents[-1], list_id, fleet))

    alone, *others = [check_every_part(tab, name, list_id, owners) for name, owners in people.items()]
    assert "Why your total moved" in alone and "Upheld" in alone
    assert all(shown == alone for shown in others)


with open_tab() as browser, running_server() as admin:
    run(admin, browser)
