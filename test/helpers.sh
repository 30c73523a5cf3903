# What the shell scripts here share. Each sends the program's log to the file `log`.

# within SECONDS TEST...: waits that long for the test to pass.
within() {
  deadline=$(($(date +%s%3N) + $1 * 1000))
  shift
  until "$@"; do
    if [ "$(date +%s%3N)" -gt $deadline ]; then
      echo "still not true: $*"
      tail -n 100 log
      exit 1
    fi
    sleep 0.05
  done
}

# board SPACING: prints a stackup.
board() {
  cat <<END
fabricator min_width_um=75
regions cpu
signal TOP copper_um=35 target_ohm=50 region=cpu
dielectric thickness_um=$1 er=4.2
plane GND copper_um=18
end
END
}
