#!/bin/sh
# An app can prove for itself that no bytes make it crash or hang. Run this from the project's top.
set -e
. test/support/app.sh

enter_empty_folder
make_app
asking_app > src/main.stet
stet prove
