# Exam question analysis

An HTTP service on Postgres for an examination board. It finds faulty multiple-choice questions, and previews how grades would move if one were withdrawn or a second answer accepted.
