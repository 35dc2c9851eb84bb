# Life of a Public File

`lifeof` surveys a folder of daily snapshots, and tells the history of each dataset in it.
