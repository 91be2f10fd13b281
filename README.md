# mailindex

Searches mbox files through an index that it keeps beside each of them. NOTES.md lists its rules.
