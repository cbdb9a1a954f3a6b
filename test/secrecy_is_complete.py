#!/usr/bin/env python3
"""Fails if an export has been added that src/secrecy.stet's proofs don't call."""
import re
import sys
from pathlib import Path

# These are about accounts, and README.md says that the proofs leave them out.
LEFT_OUT = """
    account.is_staff account.is_admin account.join account.sign_in account.change_password
    people.list people.invite people.withdraw people.set_role people.set_disabled
    reset.send_link reset.set_password
""".split()

source = Path(__file__).resolve().parent.parent / "src"
proofs = re.sub(r"(?m)//.*|^import .*", "", (source / "secrecy.stet").read_text())
exports = {
    f"{file.stem}.{name}": signature
    for file in source.rglob("*.stet")
    for name, signature in re.findall(r"(?m)^export \w+ (\w+)([^{]*)", file.read_text())
}


def is_covered(export):
    # The proofs take the change that such an export returns, and save that.
    if change := re.search(r"After<(\w+)", exports[export]):
        return re.search(rf"\b{change.group(1)}\b", proofs)
    return f"{export}(" in proofs


assert set(LEFT_OUT) < set(exports), "LEFT_OUT names an export that wasn't found"
if missing := [export for export in exports if export not in LEFT_OUT and not is_covered(export)]:
    sys.exit(f"Add a case to src/secrecy.stet for {', '.join(missing)}.")
