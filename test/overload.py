#!/usr/bin/env python3
# Floods the built server with reads of a long queue and a long Recorded list. Each reply has to be
# the exact list or a refusal, and afterward the lists have to be answered again.
import collections, http.client, json, os, re, signal, subprocess, time, uuid
from concurrent.futures import ThreadPoolExecutor

PORT, PASSWORD = int(os.environ["PORT"]), "a-password"
SKILLS, LEARNERS, OBSERVERS, RECORDED, CALLS_EACH = 150, 20, 5, 50, 45


def send(cookie, name, /, **arguments):
    connection = http.client.HTTPConnection("127.0.0.1", PORT, timeout=60)
    headers = {"Content-Type": "application/json", "Idempotency-Key": str(uuid.uuid4())}
    connection.request("POST", "/_calls/" + name, json.dumps(arguments), {**headers, "Cookie": cookie})
    return connection


def receive(connection):
    reply = connection.getresponse()
    body = reply.read()
    connection.close()
    return reply.status, body, reply.getheader("Set-Cookie", "").split(";")[0]


def post(cookie, name, /, **arguments):
    return receive(send(cookie, name, **arguments))


def until(find):
    deadline = time.time() + 30
    while not (found := find()):
        assert time.time() < deadline, "gave up waiting"
        time.sleep(0.02)
    return found


# Waits its turn if the account is over its limit on calls.
def call(cookie, name, /, **arguments):
    status, body, _ = until(lambda: (reply := post(cookie, name, **arguments))[0] != 429 and reply)
    assert status == 200, (name, status, body)
    return json.loads(body)


def sign_in(email):
    return post("", "account/sign_in", email=email, password=PASSWORD)[2]


def invited(instructor, name, role):
    email, mailed = name + "@example.com", os.path.getsize("log")
    call(instructor, "people/invite", name=name, email=email, role=role)
    code = until(lambda: re.search(rb"/reset#([\w.-]+)\W", open("log", "rb").read()[mailed:]))[1]
    call("", "reset/set_password", code=code.decode(), password=PASSWORD)
    return sign_in(email)


# The server is paused, so that the calls arrive together however fast this machine is.
def flood(reads):
    server.send_signal(signal.SIGSTOP)
    try:
        connections = [send(*read) for read in reads]
    finally:
        server.send_signal(signal.SIGCONT)
    with ThreadPoolExecutor(len(reads)) as pool:
        return list(zip(reads, pool.map(receive, connections)))


def main():
    until(lambda: b"listening" in open("log", "rb").read())
    instructor = sign_in("instructor@example.com")
    learners = [invited(instructor, f"learner{i}", "learner") for i in range(LEARNERS)]
    observers = [invited(instructor, f"observer{i}", "assistant") for i in range(OBSERVERS)]
    skills = [
        call(instructor, "skills/add", details={"title": f"Skill {i}", "criteria": "", "gap_days": 0})
        for i in range(SKILLS)
    ]
    with ThreadPoolExecutor(LEARNERS) as pool:
        list(pool.map(lambda who: [call(who, "requests/ask", skill_id=it, message="") for it in skills], learners))

    # Each observer's lists differ from the others', so that a reply to the wrong one would show.
    rows = call(instructor, "queue/list")
    for i, who in enumerate(observers):
        own = [row for row in rows if row["learner"] == f"learner{i}"]
        for row in own[:RECORDED]:
            call(who, "queue/record", seen=row, verdict="miss", note="Not yet.")
        call(who, "holds/take_request", **{key: own[-1][key] for key in ["learner_id", "skill_id", "asked_at"]})

    reads = [(who, name) for who in observers for name in ["queue/list", "recorded/mine"]]
    right = {read: call(*read) for read in reads}
    for (_, name), listed in right.items():
        waiting = (LEARNERS - OBSERVERS + 1) * SKILLS - RECORDED
        assert len(listed) == (waiting if name == "queue/list" else RECORDED)

    outcomes = collections.Counter()
    for _ in range(5):
        for read, (status, body, _) in flood(reads * CALLS_EACH):
            outcomes[read[1], status] += 1
            if status == 200:
                assert json.loads(body) == right[read], f"a wrong list from {read[1]}"
            else:
                assert status == 503 and json.loads(body)["kind"] == "unreachable", (status, body)
        if len(outcomes) == 4:
            break
        time.sleep(5)  # so that no account reaches its own limit on calls

    print(outcomes)
    assert len(outcomes) == 4, "each list should have been both answered and refused"
    for read in reads:
        assert call(*read) == right[read]


settings = {
    "INSTRUCTOR_EMAIL": "instructor@example.com",
    "INSTRUCTOR_PASSWORD": PASSWORD,
    "SMTP": "log",
    # These make for a server that a few hundred calls overload.
    "STET_CORES": "1",
    "STET_MEMORY": "64M",
}
with open("log", "wb") as log:
    server = subprocess.Popen([os.environ["PROGRAM"]], env={**os.environ, **settings}, stdout=log, stderr=log)
try:
    main()
finally:
    server.terminate()
    server.wait()
