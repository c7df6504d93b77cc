"""Changes a number in a record on the server of services.py, which TIME_URL names.

    python3 test/edit.py entries/e3 minutes 140
"""
import json
import os
import sys
import urllib.request

record, field, number = sys.argv[1:]
body = json.dumps({field: int(number)}).encode()
request = urllib.request.Request(f"{os.environ['TIME_URL']}/{record}", body, method="PATCH")
urllib.request.build_opener(urllib.request.ProxyHandler({})).open(request).close()
