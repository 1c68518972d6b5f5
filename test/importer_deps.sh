#!/bin/sh
# Proves all the package's claims in a program that imports it, and not just those that it needs.
exec sh test/importer.sh deps
