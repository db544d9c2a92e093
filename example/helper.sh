#!/bin/sh
# Stands in for a slow helper. $1 is the cell, and its fragments are on standard input.
sleep 1
echo "a mesh of $(xargs)"
