#!/bin/sh
# Runs two of the scripts in test/ with their full limits: a shared buffer of 1 GiB, and 400 labels
# in 28 s. It takes about three minutes, on an idle machine. Run it after `stet build`.
. "$(dirname "$0")/common.sh"

"$project/test/shared_buffer.sh" 1073741824
"$project/test/many_labels.sh" 28
