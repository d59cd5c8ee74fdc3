"""Starts the built server and calls it, for the scripts here and in slow/. It isn't a test itself."""
import contextlib
import http.client
import json
import os
import subprocess
import time

TOKEN = "the-token-of-the-admin-in-this-test"
PORT = int(os.environ["PORT"])


def call(method, path, body=None, status=(200, 204), port=PORT, key=None):
    connection = http.client.HTTPConnection("127.0.0.1", port, timeout=60)
    headers = {"authorization": f"Bearer {TOKEN}", "content-type": "application/json"}
    if key:
        headers["idempotency-key"] = key
    started = time.monotonic()
    connection.request(method, path, None if body is None else json.dumps(body, separators=(",", ":")), headers)
    reply = connection.getresponse()
    text = reply.read().decode()
    connection.close()
    if method != "PUT":
        print(f"{time.monotonic() - started:6.2f} s {len(text):9} characters  {method} {path}")
    assert reply.status in status, (method, path, reply.status, text[:300])
    return json.loads(text) if "json" in reply.getheader("content-type", "") else text


def write(name, blocks, kind="text", base=0):
    call("PUT", f"/modules/{name}", {"base_revision": base, "kind": kind, "blocks": blocks})


def translate(name, texts, base=0, source=1, language="fr"):
    body = {"base_revision": base, "source_revision": source, "texts": texts}
    call("PUT", f"/modules/{name}/translations/{language}", body)


def add_machine(name, options=()):
    call("PUT", f"/machines/{name}", {"options": options})


def publish(name, machines, languages, root=None):
    """Unless it's given, the manual's root is the module with the same name."""
    call("PUT", f"/manuals/{name}", {"root": root or name, "machines": machines, "languages": languages})


def paragraph(id, text):
    return {"type": "paragraph", "id": id, "text": text}


def section(id, title, blocks=None, **more):
    """`more` may have a label, a number or a condition."""
    return {"type": "section", "id": id, "title": title, **more} | ({} if blocks is None else {"blocks": blocks})


def include(module, **more):
    return {"type": "include", "module": module, **more}


def release(manual, machine, language):
    """Releases an edition, and returns its text, which has to be the preview's."""
    edition = f"/manuals/{manual}/editions/{machine}/{language}"
    preview = call("GET", edition)
    id = call("POST", f"{edition}/releases", status=[201])["id"]
    text = call("GET", f"/releases/{id}/text")
    assert text == preview["text"]
    return text


def standings(path, field):
    return [(it["state"], it["standing"], it["changed_warnings"]) for it in call("GET", path)[field]]


@contextlib.contextmanager
def running_server(port=PORT):
    settings = os.environ | {"ADMIN_TOKEN": TOKEN, "PORT": str(port)}
    with open(f"server-{port}.log", "w") as log:
        server = subprocess.Popen([os.environ["PROGRAM"]], env=settings, stdout=log, stderr=log)
    try:
        deadline = time.monotonic() + 60
        while True:
            try:
                call("GET", "/options", port=port)
                break
            except ConnectionError:
                assert server.poll() is None and time.monotonic() < deadline, "the server didn't start"
                time.sleep(0.1)

        yield
    finally:
        server.terminate()
        server.wait()
