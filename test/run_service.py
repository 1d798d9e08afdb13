"""Runs a pretend service as a process of its own. The one argument has its options, in JSON."""
import json
import sys

from service import Service

options = json.loads(sys.argv[1])
if options.pop("has_main_thread", True):
    Service(**options).run()
else:
    Service(**options).run_without_main_thread()
