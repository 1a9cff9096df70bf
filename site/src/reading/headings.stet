// The titles of the numbered sections, parts and attachments that a line is in.
