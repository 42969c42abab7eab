# formpairs
Decodes a submitted form's name and value pairs against a schema.
