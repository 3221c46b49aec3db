const mountinfo = concat([
  "32 2 254:0 / / rw,relatime - ext4 /dev/vda rw\n",
  "33 32 0:40 / /srv/news rw - tmpfs tmpfs rw\n",
  "34 33 0:41 /desk /srv/news rw - btrfs /dev/vdb rw\n",
  "35 34 0:42 / /srv/news/late\\040edition rw - overlay overlay rw\n",
])

test "a device number is unpacked as Linux packs it" {
  expect unpack_device(65024) == Device { major: 254, minor: 0 }
  expect unpack_device(0x1231_0345) == Device { major: 0x103, minor: 0x12345 }
}

test "a device that's mounted is taken as it is" {
  expect parse(mountinfo).lock_device(65024, "/srv/news") == Device { major: 254, minor: 0 }
}

test "a made-up device gives way to the mount that the folder is on" {
  mounts = parse(mountinfo)
  expect mounts.lock_device(99, "/srv/news") == Device { major: 0, minor: 41 }
  expect mounts.lock_device(99, "/srv/news/sport") == Device { major: 0, minor: 41 }
  expect mounts.lock_device(99, "/srv/news/late edition/a") == Device { major: 0, minor: 42 }
  expect mounts.lock_device(99, "/srv/newsletter") == Device { major: 254, minor: 0 }
}

test "with no mount to go by, as in a chroot, stat is believed" {
  expect parse("").lock_device(99, "/srv") == Device { major: 0, minor: 99 }
}
