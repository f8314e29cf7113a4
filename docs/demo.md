# The demo and its save

[README.md](../README.md) says how to build the demo. Its usage is `demo [RECORDS [FILE]]`, and it
exits with 2 for any other arguments.

`tmp/demo 10000000 tmp/night` saves to that file each time that it pauses, before it asks. If it's
stopped there, the same command carries on from the file, and removes it after the total. It exits
with 1 if the file can't be read, is refused or is for another count of records, or if its input
ends before a restart is chosen.

A file belongs to one run until that ends or is killed. Any other run that's given it says that it's
in use, and exits with 1. For this the demo locks an empty file beside the save, such as
`tmp/.night.demo-lock`, and leaves it there. Only delete that while no run is using the save. A run
that can't make or lock it still does its job, but says that it can't save, and changes no save.

A symbolic link stands for the file that it leads to when the run starts, whether or not that exists
yet. That's the file that's read, saved, removed and in use, and the link stays.
