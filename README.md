# Queue Without Disks

A priority queue that several nodes keep only in memory, by Viewstamped Replication.
