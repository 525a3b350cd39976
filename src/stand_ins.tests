// These tests are about the tables that an export defines in place of its views.
import ./load
import ./outcome
import ./tokens { Problem }

const export = """
  CREATE TABLE jobs(id int primary key, cron text) ENGINE=InnoDB;
  CREATE TABLE `due` (`id` int);
  CREATE TABLE runs(job_id int, FOREIGN KEY (job_id) REFERENCES jobs (id)) ENGINE=InnoDB;
  DROP TABLE IF EXISTS `due`;
  CREATE ALGORITHM=UNDEFINED DEFINER=`root`@`%` SQL SECURITY DEFINER VIEW `due` AS SELECT id FROM jobs;
  """

test "an export opens without the table that stands in for its view" {
  expect outcome.tables(export) == ["jobs", "runs"] and outcome.warned_lines(export) == []
  expect outcome.printed(export, "runs", "jobs")
    == "FROM runs r1\nJOIN jobs j1\n  ON j1.id = r1.job_id"
}

test "the drop is refused if no view follows, or the table has a primary key" {
  sql = each(export.lines()[..4].join("\n"), export.replace("`id` int", "`id` int primary key"))
  expect load.from_sql(sql) fails Problem { line: 4, .. }
}
