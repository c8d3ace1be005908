# Libraries of 15,000 runs on 300,000 shelves, for the other scripts. Each function writes its files
# in the current folder, and sets $library to its name.

# Every seventh shelf is tall, and every tenth run needs those. Subjects are jammed or half empty.
# A few shelves are closed, alone or in pairs.
write_national_library() {
  library=national
  awk 'BEGIN {
    print "shelf,width_mm,clearance_mm,closed" > "shelves.csv"
    print "run,height_mm,growth_mm" > "runs.csv"
    print "shelf,run,length_mm" > "survey.csv"
    for (shelf = 0; shelf < 300000; shelf++) {
      run = int(shelf / 20)
      height = run % 10 == 3 ? 420 : 250
      clearance = shelf % 7 == 6 ? 450 : 300
      if (shelf % 20 == 0) print "R" run "," height "," run * 7919 % 1000 > "runs.csv"
      closed = shelf % 700 ~ /^(1|2|351)$/ ? "yes" : ""
      print "S" shelf ",900," clearance "," closed > "shelves.csv"
      if (height <= clearance) print "S" shelf ",R" run "," (run % 800 < 400 ? 900 : 450) > "survey.csv"
    }
  }'
}

# Takes a kind and a seed. Growth and fullness are random.
#   tall: every seventh shelf is tall, and a tenth of the runs need those.
#   adjustable: each shelf is set a little above its books.
#   jammed: like tall, but the shelves are full, half the runs don't grow, and an empty wing comes
#     first. Thousands of small areas join the one that has the wing.
write_random_library() {
  library="$*"
  awk -v kind="$1" -v x="$2" 'function pick(n) { x = x * 16807 % 2147483647; return x % n }
  BEGIN {
    print "shelf,width_mm,clearance_mm" > "shelves.csv"
    print "run,height_mm,growth_mm" > "runs.csv"
    print "shelf,run,length_mm" > "survey.csv"
    if (kind == "jammed") for (shelf = 0; shelf < 30000; shelf++) print "W" shelf ",900,400" > "shelves.csv"
    for (run = 0; run < 15000; run++) {
      height = kind == "adjustable" ? 200 + pick(130) : pick(10) ? 250 : 380
      books = 500 + pick(376)
      growth = pick(1000)
      if (kind == "jammed") { books = 875; growth *= pick(2) }
      print "R" run "," height "," growth > "runs.csv"
      for (shelf = 20 * run; shelf < 20 * run + 20; shelf++) {
        clearance = kind == "adjustable" ? height + 10 + pick(50) : shelf % 7 == 6 ? 400 : 300
        print "S" shelf ",900," clearance > "shelves.csv"
        if (height <= clearance) print "S" shelf ",R" run "," books > "survey.csv"
      }
    }
  }'
}

set_enough_years() { printf 'setting,value\nenough_years,%s\n' "$1" > settings.csv; }
