# Runs a command against a small sample storeroom and its supplier:
#
#     python3 example/demo.py tmp/main --weeks 2 --plan
import sys

import servers
from servers import Records, daily_usage, day

STOREROOM = Records(
    items=[
        {"code": "GLV-M", "name": "Gloves, M", "per_box": 100, "per_case": 1000, "substitutes": ["GLV-L"]},
        {"code": "GLV-L", "name": "Gloves, L", "per_box": 100},
        {"code": "IV-1", "name": "IV tubing", "per_case": 50},
        {"code": "DRS-1", "name": "Dressings", "per_box": 20, "lead_days": 7},
    ],
    usage=[
        *daily_usage("GLV-M", 200),
        *daily_usage("GLV-L", 50),
        *daily_usage("IV-1", 10),
        *daily_usage("DRS-1", 12),
    ],
    lots=[
        {"id": "1", "item": "GLV-M", "quantity": 1, "unit": "case"},
        {"id": "2", "item": "GLV-L", "quantity": 10, "unit": "box"},
        {"id": "3", "item": "IV-1", "quantity": 4, "unit": "case", "expires": day(10)},
        {"id": "4", "item": "DRS-1", "quantity": 6, "unit": "box"},
    ],
    open_lines=[
        {
            "order": "PO-81", "line": 1, "item": "GLV-M", "unit": "case", "ordered": 3, "delivered": 0,
            "deliveries": [{"quantity": 1, "promised": day(1)}, {"quantity": 2, "promised": day(9)}],
        },
        {"order": "PO-84", "line": 2, "item": "IV-1", "unit": "case", "ordered": 2, "delivered": 0},
    ],
    receipts={"PO-81": [{"id": "1", "order": "PO-81", "line": 1, "quantity": 10, "unit": "box"}]},
)

if __name__ == "__main__":
    if len(sys.argv) < 2:
        sys.exit("usage: python3 example/demo.py PROGRAM [OPTION]...")
    sys.exit(servers.run(STOREROOM, sys.argv[1:]).returncode)
