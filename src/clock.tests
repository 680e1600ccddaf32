expect parse("05:30") == 330
expect parse("00:01+2") == 2881
expect format(1439) == "23:59"
expect format(1440) == "00:00+1"
expect format_duration(1505) == "25h05m"

test "a time reads back as it was written" (time: Minute) { expect parse(format(time)) == time }

test "what isn't a time is refused" {
  expect parse(each("", "5", "24:00", "05:60", "05:3", "-1:00", "05:30+", "05:30+10000")) is none
}
