# Stands in for the feeds and the publishing service in README.md's example. North's power is out,
# and Coast's is on. It prints each notice, and unlike a real service doesn't check their order.
import datetime
import http.server
import json


class Services(http.server.BaseHTTPRequestHandler):
    def do_GET(self):
        now = datetime.datetime.now(datetime.timezone.utc).isoformat()
        self.reply(json.dumps({"power_out": self.path == "/north", "observed_at": now}).encode())

    def do_PUT(self):
        notice = json.loads(self.rfile.read(int(self.headers["Content-Length"])))
        print(f"Notice at {notice['issued_at']}: {notice['status']}")
        for region in notice["regions"]:
            mark = "" if region["confirmed"] else " (unconfirmed)"
            print(f"  {region['name']}: {region['status']}{mark}", flush=True)
        self.reply(b"")

    def reply(self, body):
        self.send_response(200)
        self.send_header("Content-Length", str(len(body)))
        self.end_headers()
        self.wfile.write(body)

    def log_message(self, *_):
        pass


http.server.HTTPServer(("127.0.0.1", 8750), Services).serve_forever()
