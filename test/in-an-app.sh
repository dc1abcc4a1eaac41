#!/bin/sh
# Adds the package to a new app, as a user would, and looks at what the compiler tells that user.
set -e
. test/support/app.sh

enter_empty_folder
report=$(make_app)
echo "$report"
case $report in *"may not terminate"*) exit 1 ;; esac

# The package's claims mustn't get in the way of an app that opens no table.
cat > src/main.stet <<'END'
import local/hubtimes

fn main() { Console.print("{hubtimes.unreachable}") }
END
stet prove

# An app that asks questions is told of no guard in the package, even if it makes no claims.
asking_app | sed '/^  claim /d' > src/main.stet
report=$(stet check 2>&1)
echo "$report"
case $report in *unproved*) exit 1 ;; esac
