#!/bin/sh
# Runs the built program, $PROGRAM, on a long ledger of the largest amounts that it accepts.
set -eu

awk 'BEGIN {
  print "Account,Heading,Debit,Credit"
  for (n = 0; n < 100000; n++) {
    print "Debit " n "," (n % 4 ? "Equipment" : "Cash") ",9223372036854775807,"
    print "Credit " n ",Savings,,9223372036854775807"
  }
}' > totals.csv

cat > policy.json <<'END'
{
  "headings": {"assets": ["Cash", "Equipment", "Land"], "liabilities": ["Savings", "Mortgage"]},
  "bands": ["Strong", "Fair", "Weak"],
  "measures": [{
    "name": "Liquidity", "numerator": ["Cash"], "denominator": ["Savings"], "weight": 4294967295,
    "targets": {"Strong": {"at_least": 1000000}, "Fair": {"at_least": 25}}
  }]
}
END

expect_text() {
  grep -qF -- "$2" "$1" || { echo "expected '$2' in $1, but got: $(cat "$1")"; exit 1; }
}

"$PROGRAM" grade policy.json totals.csv > out
expect_text out '922,337,203,685,477,580,700,000  25.00%  Fair'

# The largest percentages, in a target and in a remedy, don't overflow. A remedy needs a line of
# 100%, so those here also buy land on a mortgage, which no ratio counts.
echo '{"name": "Sell", "debit": {"Cash": 1000000, "Land": 100},
  "credit": {"Equipment": 1000000, "Mortgage": 100}}' > remedy.json
"$PROGRAM" find policy.json totals.csv remedy.json --measure Liquidity --band Strong > out
expect_text out 'No amount brings Liquidity to Strong.'
"$PROGRAM" trial policy.json totals.csv remedy.json --amount 9223372036854775807 > out
expect_text out '25.00%  35.00%  still Fair'
"$PROGRAM" find policy.json totals.csv remedy.json --band Strong > out
expect_text out 'No amount brings the overall band to Strong.'

# Nor does a long plan of the largest amounts, whose net changes are far above any one amount.
awk 'BEGIN {
  remedy = "\"remedy\": {\"name\": \"Save\", \"debit\": {\"Cash\": 1000000, \"Land\": 100}, "
  remedy = remedy "\"credit\": {\"Savings\": 1000000, \"Mortgage\": 100}}"
  printf "{\"name\": \"Grow\", \"steps\": ["
  for (n = 0; n < 1000; n++) print "{" remedy ", \"amount\": 9223372036854775807},"
  print "{" remedy ", \"band\": \"Strong\"}]}"
}' > plan.json
"$PROGRAM" plan policy.json totals.csv plan.json > out
expect_text out '92,233,720,368,547,758,070,000,000'
expect_text out "Step 1001's goal, the overall band at Strong, is not met."

# Nor do the limits of a deduction or of the surplus, when they hold the sum of such amounts.
sed 's/,Equipment,/,Drawings,/; s/,Savings,/,Interest,/' totals.csv > marked.csv
cat > marked.json <<'END'
{
  "headings": {
    "assets": ["Cash", "Land"], "liabilities": ["Mortgage"],
    "equity": ["Drawings", "Undistributed"], "income": ["Interest"]
  },
  "deductions": ["Drawings"], "surplus_heading": "Undistributed", "bands": ["Strong", "Weak"],
  "measures": [{
    "name": "Drawn", "numerator": ["-Drawings"], "denominator": ["Net surplus"],
    "targets": {"Strong": {"at_most": 70}}
  }]
}
END
echo '{"name": "Clear", "debit": {"Undistributed": 1000000, "Land": 100},
  "credit": {"Drawings": 1000000, "Mortgage": 100}}' > clear.json
"$PROGRAM" find marked.json marked.csv clear.json --measure Drawn --band Strong > out
expect_text out 'It takes UGX 4,611,686,018,427,387,904 to bring Drawn to Strong.'
"$PROGRAM" find marked.json marked.csv clear.json --band Strong > out
expect_text out 'It takes UGX 4,611,686,018,427,387,904 to bring the overall band to Strong.'

# That can be rounded up to the largest amount, but not to a multiple beyond it.
sed 's/^{/{"round_to": 9223372036854775807, /' clear.json > rounded.json
"$PROGRAM" find marked.json marked.csv rounded.json --band Strong > out
expect_text out 'Rounded up, that is UGX 9,223,372,036,854,775,807.'
sed 's/^{/{"round_to": 5000000000000000000, /' clear.json > rounded.json
sed 's/"at_most": 70/"at_most": 66/' marked.json > stricter.json
"$PROGRAM" find stricter.json marked.csv rounded.json --band Strong > out
expect_text out 'That is not rounded, since UGX 10,000,000,000,000,000,000 is more than'

# Each side of a split entry adds up to the largest amount.
echo '{"name": "Split", "debit": {"Cash": 70, "Savings": 30},
  "credit": {"Equipment": 95, "Mortgage": 5}}' > split.json
"$PROGRAM" trial policy.json totals.csv split.json --amount 9223372036854775807 > out
for line in 6,456,360,425,798,343,064 2,767,011,611,056,432,743 \
  8,762,203,435,012,037,017 461,168,601,842,738,790; do
  expect_text out " $line"
done

# A warning gives its sums in full, though they're far above any one amount.
echo '{"name": "Draw", "debit": {"Drawings": 999900, "Land": 100},
  "credit": {"Mortgage": 1000000}}' > draw.json
step="{\"remedy\": $(cat draw.json), \"amount\": 9223372036854775807}"
echo "{\"name\": \"Drain\", \"steps\": [$step, $step, $step]}" > drain.json
"$PROGRAM" plan marked.json marked.csv drain.json > out
expect_text out 'from UGX 230,584,300,921,369,395,175,000 to UGX -46,089,190,068,163,314,707,579, so'

# A report that's lost isn't passed off as written.
if [ -w /dev/full ]; then
  code=0
  "$PROGRAM" trial policy.json totals.csv remedy.json --amount 1 > /dev/full 2> err || code=$?
  test "$code" = 3
  expect_text err 'the report is incomplete'
fi

# Nor is one whose reader has gone. Opening the pipe both ways first keeps this from waiting.
mkfifo pipe
exec 3<> pipe 4> pipe 3<&-
code=0
"$PROGRAM" grade policy.json totals.csv >&4 2> err || code=$?
test "$code" = 3 || { echo "expected exit code 3 for a closed pipe, but got $code"; exit 1; }
expect_text err 'the report is incomplete'

# One stray shilling among them is still noticed.
echo 'Stray,Cash,1,' >> totals.csv
code=0
"$PROGRAM" grade policy.json totals.csv > out 2> err || code=$?
test "$code" = 1
test ! -s out
expect_text err 'differ by UGX 1'
